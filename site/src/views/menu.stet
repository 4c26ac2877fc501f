// The ways to a tile that isn't on a shelf, and to send one.
import browser
import icons { Icon }
import ../link
import ../saves
import ../studio
import ../today
import ../viewing
import ./new_tile { NewTile }
import ./share { Share, Shared }

pub view Menu() {
  var shows_new_tile = false
  var shared: Shared? = none

  action share() {
    restart if running

    chain = saves.progress.chain_to_share(studio.puzzle, viewing.tile_on_bench)
    address = "{window.location.origin}/#{link.code_of(chain)}"
    @shared = Shared { address, word_count: chain.size }
    was_copied = await Clipboard.write(address)
    if edit @shared is some(shared) { shared.was_copied = was_copied }
  }

  <div id="menu">
    <button class="plain" on.click={@shows_new_tile = true}>
      <Icon name={icons.pen_line}/>"New tile"
    </button>
    <button class="plain" on.click={today.open()}>
      <Icon name={icons.calendar}/>"Today's tile"
    </button>
    <button class="plain" on.click={share()}><Icon name={icons.share_2}/>"Share"</button>
  </div>
  if @shared is some(shared) { <Share shared={shared} on.close={@shared = none}/> }
  if @shows_new_tile { <NewTile on.close={@shows_new_tile = false}/> }
}
