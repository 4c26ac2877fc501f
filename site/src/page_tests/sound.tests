// The switch for the sound.
import test_tabs
import ./player { open_game }

with test_tabs

test "the choice of silence is remembered" {
  tab = open_game()
  tab.click("Turn sound off")
  tab.reload()
  tab.click("Turn sound on")
  expect tab.is_visible("Turn sound off")
}
