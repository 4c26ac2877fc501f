import ./warning { Warning }

pub view UnreadableTiles() {
  var is_dismissed = false

  if not @is_dismissed {
    <Warning on.dismiss={@is_dismissed = true}>
      "Your saved tiles couldn't be read, so the shelf starts afresh."
    </Warning>
  }
}
