import ../inbox
import ../link { Refusal }
import ./warning { Warning }

pub view RefusedLink(refusal: Refusal) {
  <Warning id="refusal" on.dismiss={inbox.dismiss()}>
    "That link {fault(refusal)}, so it wasn't opened."
  </Warning>
}

table fault(refusal: Refusal) -> Str {
  :unreadable   => "can't be read"
  :bad_start    => "has a start that can't be played"
  :broken_chain => "has a chain that breaks the rules"
}
