// Playing at random, to look for a panic or a hang.
import test_tabs
import ./player { open_game }

with test_tabs

test "the page stands up to aimless clicking and typing" {
  set_time_limit(120s)
  open_game().run_random_steps(60)
}
