import test_tabs
import ./page_tests/player { open_game }

test "the choice of silence is remembered" with test_tabs {
  tab = open_game()
  tab.click("Turn sound off")
  tab.reload()
  tab.click("Turn sound on")
  expect tab.is_visible("Turn sound off")
}
