// Drawing strokes on the tile with a mouse or a finger.
import test_tabs { BrowserTab, css }
import ./player { advice, open_game, pixel_at, point_at, reading, surface_at }

with test_tabs

fn drag(tab: BrowserTab, points: [(F64, F64)]) {
  for i, point in points {
    point_at(tab, point)
    if i == 0 { tab.pointer_down() }
  }

  tab.pointer_up()
}

fn finger_down(tab: BrowserTab, point: (F64, F64), finger: Int = 1) {
  (x, y) = pixel_at(tab, point)
  tab.finger_down(css("#tile"), x, y, finger: finger)
}

fn finger_move(tab: BrowserTab, point: (F64, F64), finger: Int = 1) {
  (x, y) = pixel_at(tab, point)
  tab.finger_move(css("#tile"), x, y, finger: finger)
}

test "dragging from dot to dot pencils in strokes" {
  tab = open_game()
  drag(tab, [(386.0, 218.0), (330.0, 310.0)])
  expect tab.is_enabled("Cut POX") and surface_at(tab, player.bowl_of_p) == :pencil
  drag(tab, [(330.0, 310.0), (386.0, 402.0), (274.0, 402.0)])
  tab.press("enter")
  expect reading(tab) == "BOX"
}

test "a click pencils in a stroke, and another rubs it out, but a scratch stays" {
  tab = open_game()
  drag(tab, [player.foot_of_e])
  expect advice(tab) == "EOX isn't in the word list."
  drag(tab, [player.foot_of_e])
  drag(tab, [player.top_of_f])
  expect tab.is_disabled("Rub out") and surface_at(tab, player.top_of_f) == :clay
}

test "the first click on another space only moves the cursor" {
  tab = open_game()
  drag(tab, [(812.0, 218.0)])
  expect tab.name_of(css(".rack")) == "Letters for space 5" and tab.is_disabled("Rub out")
  drag(tab, [(812.0, 218.0)])
  expect advice(tab) == "The marks in space 5 aren't a letter yet."
}

test "on a phone, an interrupted touch and a second finger draw nothing, and a swipe does" {
  tab = open_game()
  tab.resize(390, 800)
  finger_down(tab, (358.0, 264.0))
  tab.cancel_touch()
  finger_down(tab, (386.0, 218.0))
  finger_down(tab, (330.0, 520.0), finger: 2)
  finger_move(tab, (330.0, 570.0), finger: 2)
  tab.finger_up()
  tab.finger_up(finger: 2)
  expect tab.is_disabled("Rub out")

  finger_down(tab, (386.0, 218.0))
  finger_move(tab, (330.0, 310.0))
  tab.finger_up()
  expect tab.is_enabled("Cut POX")
}

test "a D whose bow sags is pencilled without the diagonal beside it" {
  tab = open_game()
  drag(tab, [(784.0, 218.0), (784.0, 402.0), (896.0, 310.0)])
  drag(tab, [(780.0, 225.0), (853.0, 284.0), (896.0, 317.0)])
  expect advice(tab) == "FOXD isn't in the word list."
}

test "pencil that's rubbed out during a drag doesn't come back" {
  tab = open_game()
  point_at(tab, (386.0, 218.0))
  tab.pointer_down()
  point_at(tab, (330.0, 310.0))
  expect tab.is_enabled("Cut POX")
  tab.press("escape")
  point_at(tab, (330.0, 330.0))
  tab.pointer_up()
  expect tab.is_disabled("Rub out")
}
