// Opens the link that's in the address, whether the page has just loaded or was open already.
import router
import ./link { Refusal }
import ./progress { Progress }
import ./sent
import ./studio
import ./viewing

// Why the last link was refused.
pub var refusal: Refusal? = none

task open_link {
  restart on router.fragment()

  code = router.fragment()
  if code == "" { return }

  // Otherwise a reload would open it again, and undo any choice that's been made since.
  router.replace("/")
  @refusal = none
  receive(code) catch why { @refusal = why }
  scroll_to_top()
}

// Fails with the reason if the link is refused.
pub fn receive(code: Str) {
  // No link cuts or scraps a tile.
  claim never uses Progress.cut
  claim never uses Progress.start_afresh
  claim never uses Progress.try_again_from

  choice = link.puzzle_in(code, studio.words)
  studio.choose(choice)
  if link.tile_in(code, choice) is not none { sent.remember(code) }
  viewing.stop()
}

// The router puts the scroll back as it draws a new address, so this waits for the next frame.
action scroll_to_top() {
  restart if running

  _ = await Window.next_frame()
  Window.scroll_to("top")
}

pub fn dismiss() { @refusal = none }
