import test_tabs { BrowserTab, css }
import ./player { advice, open_game, reading, surface_at }

with test_tabs

// How many of the screen's pixels there are to each of the tile's units.
fn scale(tab: BrowserTab) -> F64 { tab.bounding_box(css("#tile")).width / 1000.0 }

fn drag(tab: BrowserTab, points: [(F64, F64)]) {
  for i, (x, y) in points {
    tab.point_at(css("#tile"), x * scale(tab), y * scale(tab))
    if i == 0 { tab.pointer_down() }
  }

  tab.pointer_up()
}

test "dragging from dot to dot pencils in strokes" {
  tab = open_game()
  drag(tab, [(386.0, 218.0), (330.0, 310.0)])
  expect tab.is_enabled("Cut POX") and surface_at(tab, player.bowl_of_p) == :pencil
  drag(tab, [(330.0, 310.0), (386.0, 402.0), (274.0, 402.0)])
  tab.press("enter")
  expect reading(tab) == "BOX"
}

test "a click pencils in a stroke, and another rubs it out, but a scratch stays" {
  tab = open_game()
  drag(tab, [player.foot_of_e])
  expect advice(tab) == "EOX isn't in the word list."
  drag(tab, [player.foot_of_e])
  drag(tab, [player.top_of_f])
  expect tab.is_disabled("Rub out") and surface_at(tab, player.top_of_f) == :clay
}

test "the first click on another space only moves the cursor" {
  tab = open_game()
  drag(tab, [(812.0, 218.0)])
  expect tab.name_of(css(".rack")) == "Letters for space 5" and tab.is_disabled("Rub out")
  drag(tab, [(812.0, 218.0)])
  expect advice(tab) == "The marks in space 5 aren't a letter yet."
}

test "on a phone, an interrupted touch and a second finger draw nothing, and a swipe does" {
  tab = open_game()
  tab.resize(390, 800)
  (tile, unit) = (css("#tile"), scale(tab))
  tab.finger_down(tile, 358.0 * unit, 264.0 * unit)
  tab.cancel_touch()
  tab.finger_down(tile, 386.0 * unit, 218.0 * unit)
  tab.finger_down(tile, 330.0 * unit, 520.0 * unit, finger: 2)
  tab.finger_move(tile, 330.0 * unit, 570.0 * unit, finger: 2)
  tab.finger_up()
  tab.finger_up(finger: 2)
  expect tab.is_disabled("Rub out")

  tab.finger_down(tile, 386.0 * unit, 218.0 * unit)
  tab.finger_move(tile, 330.0 * unit, 310.0 * unit)
  tab.finger_up()
  expect tab.is_enabled("Cut POX")
}

test "a D whose bow sags is pencilled without the diagonal beside it" {
  tab = open_game()
  drag(tab, [(784.0, 218.0), (784.0, 402.0), (896.0, 310.0)])
  drag(tab, [(780.0, 225.0), (853.0, 284.0), (896.0, 317.0)])
  expect advice(tab) == "FOXD isn't in the word list."
}

test "pencil that's rubbed out during a drag doesn't come back" {
  tab = open_game()
  (tile, unit) = (css("#tile"), scale(tab))
  tab.point_at(tile, 386.0 * unit, 218.0 * unit)
  tab.pointer_down()
  tab.point_at(tile, 330.0 * unit, 310.0 * unit)
  expect tab.is_enabled("Cut POX")
  tab.press("escape")
  tab.point_at(tile, 330.0 * unit, 330.0 * unit)
  tab.pointer_up()
  expect tab.is_disabled("Rub out")
}
