// What the page tests do and look at.
import codec
import json
import test_tabs { BrowserTab, TabStorageArea, TestColor, css, open_blank_tab, wait }

// This tells `stet test` that the page tests cover the page's modules.
import ../app
import ../progress { Progress }

// FOX's longest chain.
pub const longest_fox = ".FOX. .POX. .BOX. .BOXY"

// Tabs share their storage, unless they name different browsers.
pub fn open_game(address: Str = "/", browser: Str = "tab", zone: Str? = none) -> BrowserTab {
  tab = open_blank_tab(browser: browser)
  if zone is some(name) { tab.set_time_zone(name) }

  // With few frames, an animation is quick to test. The rate outlasts a reload or a visit.
  tab.set_frame_rate(5)
  tab.visit(address)
  tab
}

// Sound needs Chromium, so a test is quicker without it.
pub fn open_silent_game(address: Str = "/", browser: Str = "tab", zone: Str? = none) -> BrowserTab {
  tab = open_game(address: address, browser: browser, zone: zone)
  tab.click("Turn sound off")
  tab
}

pub fn press_all(tab: BrowserTab, keys: Str) {
  for key in keys.words() { tab.press(key) }
}

// Types a pattern such as ".POX.", from the first space, and cuts it.
pub fn cut_all(tab: BrowserTab, patterns: Str) {
  for pattern in patterns.words() {
    press_all(tab, "left left left left")
    for symbol in pattern.lower_ascii().chars {
      tab.press(if symbol == '.' { "right" } else { "{symbol}" })
    }

    tab.click("Cut {pattern.replace(".", "")}")
  }
}

// Opens "New tile", and asks for a word.
pub fn ask_for(tab: BrowserTab, word: Str) {
  tab.click("New tile")
  tab.type("Starting word", word)
  tab.press("enter")
}

// Chooses a start such as ".CAT.", by way of "New tile".
pub fn pick_start(tab: BrowserTab, pattern: Str) {
  ask_for(tab, pattern.replace(".", ""))
  tab.click(css("#places button", showing: pattern))
}

pub fn count(tab: BrowserTab) -> Text { tab.texts(css("#score h2")).join("") }

// The address of a link that's made by hand, from patterns that have spaces between them.
pub fn link_to(patterns: Str) -> Text {
  "/#{patterns.words().list().size}-{codec.hex(patterns.replace(" ", ""))}"
}

// Presses "Share", and returns the link that's copied and shown, without its site.
pub fn share(tab: BrowserTab) -> Text {
  tab.click("Share")
  copied = tab.copied() else ""
  expect tab.value("Link") == copied and tab.is_visible("The link has been copied.")
  expect copied.starts_with("http")
  tab.click("Close")
  "/#{copied.cut_text("/#").1 else ""}"
}

// Replaces all the saved tiles, as another tab would. Each tile is given as its patterns, from its
// start on, as in ".FOX. .POX.".
pub fn save_tiles(tab: BrowserTab, in_play: Str, best: Str = "", is_heard: Bool = true) {
  save_progress(
    tab,
    Progress { working: by_start(in_play), best: by_start(best) },
    is_heard: is_heard,
  )
}

fn by_start(patterns: Str) -> Map<Text, List<Text>> {
  chain = patterns.words().list().map(pattern => "{pattern}")
  var tiles = Map<Text, List<Text>>()
  if chain.first() is some(start) { tiles[start] = chain[1..] }
  tiles
}

pub fn save_progress(tab: BrowserTab, progress: Progress, is_heard: Bool = true) {
  tab.store(:unsent, "progress", json.encode(progress), is_heard: is_heard)
}

// The text that the tiles are saved as.
pub fn saved_text(tab: BrowserTab) -> Text? { tab.stored(:unsent, "progress") }

// The patterns that have been cut on a start, as they're saved.
pub fn cut_on(tab: BrowserTab, start: Str) -> List<Text> {
  progress = json.decode<Progress>(saved_text(tab) else return [])
  progress.working.get(start) else []
}

// Every key that the page has in storage, with its text.
pub fn all_saved(tab: BrowserTab) -> List<(Text, Text?)> {
  [TabStorageArea.local, :unsent].flat_map(
    area => tab.stored_keys(area).map(key => (key, tab.stored(area, key)))
  )
}

pub fn own_tiles(tab: BrowserTab) -> List<Text> { tab.texts(css("#own-shelf li")) }

pub fn words(tab: BrowserTab) -> Text { tab.texts(css("#readings .word")).join(" ") }

// Every row of the list of words, with those for words that are still to find or out of reach.
pub fn rows(tab: BrowserTab) -> List<Text> { tab.texts(css("#readings li")) }

// The letters of the run, as the tile shows them. It's empty if there's no run.
pub fn typed(tab: BrowserTab) -> Text { tab.texts(css("#run")).join("") }

pub fn advice(tab: BrowserTab) -> Text { tab.texts(css("#advice")).join("") }

pub fn reading(tab: BrowserTab) -> Text {
  tab.name_of(css("#tile")).replace("A clay tile that reads ", "")
}

// The different words that the tile shows over the next twelve seconds.
pub fn watch(tab: BrowserTab) -> Text {
  var words: List<Text> = [reading(tab)]
  for _ in 0..24 {
    wait(500ms)
    expect tab.texts(css("#readings [aria-current=true]")) == [reading(tab)]
    if words.last() != reading(tab) { words.push(reading(tab)) }
  }

  words.join(" ")
}

// Where a point of the tile is on a canvas, in the screen's pixels. The tile is 1,000 units wide.
pub fn pixel_at(tab: BrowserTab, point: (F64, F64), canvas: Str = "#tile") -> (F64, F64) {
  scale = tab.bounding_box(css(canvas)).width / 1000.0
  (point.0 * scale, point.1 * scale)
}

pub fn point_at(tab: BrowserTab, point: (F64, F64)) {
  (x, y) = pixel_at(tab, point)
  tab.point_at(css("#tile"), x, y)
}

pub fn color_at(tab: BrowserTab, point: (F64, F64), canvas: Str) -> TestColor {
  (x, y) = pixel_at(tab, point, canvas: canvas)
  tab.color_at(css(canvas), x, y)
}

pub type Surface = slip | clay | pencil | warning | green_glaze

// What a canvas shows at a point of the tile.
pub fn surface_at(tab: BrowserTab, point: (F64, F64), canvas: Str = "#tile") -> Surface {
  color = color_at(tab, point, canvas)
  if color.g > max(color.r, color.b) + 20 { return :green_glaze }
  if color.b > color.r + 30 { return :pencil }
  if color.g > 160 { return :slip }
  if color.r > 220 { :warning } else { :clay }
}

// The left bird's eye, the first leaf, and the veins of the upper leaves on a vine of four.
pub const eye_of_bird = (344.0, 87.0)
pub const blade_of_leaf = (199.0, 470.0)
pub const leaf_veins = [(179.0, 486.0), (381.0, 478.0), (583.0, 472.0), (785.0, 479.0)]

// Points in the second space, where FOX has its F. They keep clear of its dots.
pub const top_of_f = (302.0, 218.0)
pub const foot_of_e = (302.0, 402.0)
pub const bowl_of_p = (358.0, 264.0)
pub const leg_of_r = (358.0, 356.0)
