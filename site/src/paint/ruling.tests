import test_tabs { BrowserTab }
import ../page_tests/player { color_at, cut_all, open_silent_game }

with test_tabs

// How light a canvas is at a height that no stroke of these words crosses. `x` is in tile units.
fn lightness(tab: BrowserTab, canvas: Str, x: F64) -> Int { color_at(tab, (x, 420.0), canvas).g }

test "a finished tile and a shelved one have five faint spaces, and the word's are shaded" {
  tab = open_silent_game()
  cut_all(tab, ".BOXY")
  tab.click("BOXY")
  tab.resize(1280, 800, pixel_ratio: 3.0)
  for canvas in ["#tile", "#shelf li:nth-child(7) canvas"] {
    (empty, used) = (lightness(tab, canvas, 160.0), lightness(tab, canvas, 500.0))
    expect used < empty - 8
    for side in 0..=5 {
      expect 160 < lightness(tab, canvas, 75.0 + 170.0 * F64(side)) < used - 8
    }
  }
}
