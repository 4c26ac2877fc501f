// Faint lines that mark out the five spaces. Without them an I, which stands at the left of its
// space, seems to split its word in two.
import ../face { Face, space_count }
import ../layout
import ./brush { Pen }

// The word's spaces are shaded as one band, which holds its letters together.
pub fn paint(pen: Pen, face: Face) {
  for space in 0..space_count {
    if not face.glyphs[space].is_empty() {
      brush.fill(pen, layout.corners(space), "rgb(150 104 62 / 0.18)")
    }
  }

  for space in 0..space_count {
    corners = layout.corners(space)
    brush.line(pen, corners + [corners[0]], 5.0, "#c9b593")
  }
}
