import ../face { Face }
import ./glyph_icon { GlyphIcon }

// A small drawing of five spaces, which picks out the strokes that `earlier` doesn't have.
pub view FaceIcon(face: Face, earlier: Face) {
  <span class="face">
    for space, glyph in face.glyphs key space {
      <span class="space" class.used={not glyph.is_empty()}>
        <GlyphIcon glyph={glyph} earlier={earlier.glyphs[space]}/>
      </span>
    }
  </span>
}
