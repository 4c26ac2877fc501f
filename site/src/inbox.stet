// Opens the link that's in the address, whether the page has just loaded or was open already.
import router
import ./link { Refusal }
import ./studio

// Why the last link was refused.
pub var refusal: Refusal? = none

task open_link {
  restart on router.fragment()

  code = router.fragment()
  if code == "" { return }

  // Otherwise a reload would open it again, and undo any choice that's been made since.
  router.replace("/")
  @refusal = none
  studio.receive(code) catch why { @refusal = why }
  scroll_to_top()
}

// The router puts the scroll back as it draws a new address, so this waits for the next frame.
action scroll_to_top() {
  restart if running

  _ = await Window.next_frame()
  Window.scroll_to("top")
}

pub fn dismiss() { @refusal = none }
