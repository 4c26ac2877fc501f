import icons { Icon }
import ../inbox
import ../link { Refusal }

pub view RefusedLink(refusal: Refusal) {
  <div id="refusal" class="alert warning" role="alert">
    <p>"That link {fault(refusal)}, so it wasn't opened."</p>
    <button class="ghost icon" aria-label="Dismiss" on.click={inbox.dismiss()}>
      <Icon name={icons.x}/>
    </button>
  </div>
}

table fault(refusal: Refusal) -> Str {
  :unreadable   => "can't be read"
  :bad_start    => "has a start that can't be played"
  :broken_chain => "has a chain that breaks the rules"
}
