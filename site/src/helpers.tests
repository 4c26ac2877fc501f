import ./face { Face }

pub fn face_of(pattern: Str) -> Face { Face.parse(pattern) else panic("that isn't a pattern") }

// Reads patterns that have spaces between them.
pub fn faces_of(patterns: Str) -> List<Face> { patterns.words().list().map(face_of) }
