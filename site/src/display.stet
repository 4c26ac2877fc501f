// What the player's screen and settings ask of the picture.
import browser

// The tile is never shown much wider than this, in the page's pixels.
const widest_tile = 800.0

pub var tile_pixels = pixels_needed()
pub var prefers_stillness = Window.matches_media("(prefers-reduced-motion: reduce)")

fn pixels_needed() -> Int {
  (widest_tile * window.device_pixel_ratio).to_int_clamped(800, 1600)
}

// Zooming changes how many of the screen's pixels the tile covers.
task follow_zoom {
  loop {
    await Window.wait_for(["resize"])
    @tile_pixels = pixels_needed()
  }
}
