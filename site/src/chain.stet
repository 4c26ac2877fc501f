// Finds the longest chain of words that a tile allows.
import ./face { Face }

// A chain is some of the allowed faces, each of which follows the one before.
pub spec fn is_chain(chain: [Face], allowed: [Face]) -> Bool {
  (every i in 0..chain.size { allowed.has(chain[i]) })
    and (every i in 1..chain.size { chain[i].builds_on(chain[i - 1]) })
}

// Each face of a chain follows all of those before it, and not only its neighbor.
pub proof fn strokes_build_up(chain: [Face], allowed: [Face]) {
  require is_chain(chain, allowed)
  claim every later in 0..chain.size {
    every earlier in 0..later { chain[later].builds_on(chain[earlier]) }
  }

  if chain.size > 1 {
    last = chain.size - 1
    strokes_build_up(chain[..last], allowed)
  }
}

// The longest chain that begins with `start`.
pub fn longest_from(start: Face, listed: [Face]) -> List<Face> {
  proved require listed.has(start)
  claim is_chain(result, listed) and result.first() == start
  claim every rival: List<Face> {
    if is_chain(rival, listed) and rival.first() == start { rival.size <= result.size }
  }

  followers = listed.filter(face => face.follows(start))
  prove every rival: List<Face> {
    if is_chain(rival, listed) and rival.first() == start { is_chain(rival[1..], followers) }
  } by {
    if is_chain(rival, listed) { strokes_build_up(rival, listed) }
  }

  [start] + longest_chain(followers)
}

fn longest_chain(allowed: [Face]) -> List<Face> {
  claim is_chain(result, allowed)
  claim every rival: List<Face> {
    if is_chain(rival, allowed) { rival.size <= result.size }
  }

  if allowed.is_empty() { return [] }

  // All of a chain's faces but the first follow something. So the longest chain is the longest one
  // among those, with one more face in front.
  later = allowed.filter(face => allowed.any(earlier => face.follows(earlier)))
  rest = longest_chain(later)
  first = allowed.first_where(face => rest.is_empty() or rest[0].follows(face))
    else panic("every later face follows an allowed one")

  prove every rival: List<Face> {
    if is_chain(rival, allowed) and rival.size > 0 { is_chain(rival[1..], later) }
  }

  [first] + rest
}
