import ../glyph { Glyph }

// A small drawing of a glyph, which picks out the strokes that `earlier` doesn't have.
pub view GlyphIcon(glyph: Glyph, earlier: Glyph) {
  <svg viewBox="-2 -2 16 24" aria-hidden="true">
    <path class="added" d={path_of(glyph.minus(earlier))}/>
    <path class="kept" d={path_of(glyph.minus(glyph.minus(earlier)))}/>
  </svg>
}

fn path_of(glyph: Glyph) -> Text {
  glyph.strokes().map(stroke => "M{position(stroke.from)}L{position(stroke.to)}").join("")
}

fn position(dot: (Int, Int)) -> Text { "{dot.0 * 6} {dot.1 * 10}" }
