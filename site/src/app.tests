import test_tabs { css, open_tab }

with test_tabs

test "the tile shows its word in dark clay on pale slip" {
  tab = open_tab("/")
  expect tab.name_of(css("#tile")) == "A clay tile that reads FOX"

  // These are the top of the F, and the place where an E would have its foot.
  scale = tab.bounding_box(css("#tile")).width / 1000.0
  expect tab.color_at(css("#tile"), 330.0 * scale, 218.0 * scale).g < 90
  expect tab.color_at(css("#tile"), 330.0 * scale, 402.0 * scale).g > 180
}
