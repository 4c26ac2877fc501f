// Finds the longest chain of words that a tile allows.
import ./face { Face, followers_show_in_numbers }

// A chain is some of the allowed faces, each of which follows the one before.
pub spec fn is_chain(chain: [Face], allowed: [Face]) -> Bool {
  (every i in 0..chain.size { allowed.has(chain[i]) })
    and (every i in 1..chain.size { chain[i].builds_on(chain[i - 1]) })
}

// Each face of a chain follows all of those before it, and not only its neighbor.
pub proof fn strokes_build_up(chain: [Face], allowed: [Face]) {
  require is_chain(chain, allowed)
  claim every later in 0..chain.size {
    every earlier in 0..later { chain[later].builds_on(chain[earlier]) }
  }

  if chain.size > 1 {
    last = chain.size - 1
    strokes_build_up(chain[..last], allowed)
  }
}

pub spec fn rare_count(chain: [Face], rare: Set<Face>) -> Int {
  chain.count(face => rare.has(face))
}

// A longer chain is always the better one, and rare words only settle a tie.
pub spec fn is_as_good(chain: [Face], rival: [Face], rare: Set<Face>) -> Bool {
  chain.size > rival.size
    or (chain.size == rival.size and rare_count(chain, rare) <= rare_count(rival, rare))
}

// The longest chain that begins with `start`. If there's a choice, it has the fewest rare words.
pub fn longest_from(start: Face, listed: [Face], rare: Set<Face>) -> List<Face> {
  proved require listed.has(start)
  claim terminates
  claim never panics except ["deep recursion"]
  claim is_chain(result, listed) and result.first() == start
  claim every rival: List<Face> {
    if is_chain(rival, listed) and rival.first() == start { is_as_good(result, rival, rare) }
  }

  followers = listed.filter(face => face.follows(start))
  prove every rival: List<Face> {
    if is_chain(rival, listed) and rival.first() == start { is_chain(rival[1..], followers) }
  } by {
    if is_chain(rival, listed) { strokes_build_up(rival, listed) }
  }

  put_in_front(start, longest_chains(followers, rare), rare) else panic("they all follow the start")
}

// For each face that begins a longest chain, the one from there that has the fewest rare words.
// All of them are kept, since the face that will go in front may lead to only some.
fn longest_chains(allowed: [Face], rare: Set<Face>) -> List<List<Face>> {
  decreases allowed.size
  claim result.size > 0
  claim every chain in result { is_chain(chain, allowed) and chain.size == result[0].size }
  claim every rival: List<Face> {
    if is_chain(rival, allowed) { rival.size <= result[0].size }
  }

  claim every rival: List<Face> {
    if is_chain(rival, allowed) and rival.size == result[0].size { has_match(result, rival, rare) }
  }

  if allowed.is_empty() { return [[]] }

  // All of a chain's faces but the first follow something. So a longest chain is a longest one
  // among those, with one more face in front.
  firsts = Set.of(bare_among(allowed))
  later = allowed.filter(face => not firsts.has(face))

  // Each round leaves out at least one face, so the search ends.
  spec bare = barest(allowed)
  prove allowed.has(bare) and not later.has(bare)
  prove later.size < allowed.size
  rests = longest_chains(later, rare)

  prove every rival: List<Face> {
    if is_chain(rival, allowed) and rival.size > 0 { is_chain(rival[1..], later) }
  }

  prove every rest in rests { is_chain(rest, allowed) }
  prove any first in allowed { leads_to(first, rests[0]) }

  var chains = List<List<Face>>()
  for at, first in allowed {
    invariant every chain in chains { is_chain(chain, allowed) and chain.size == rests[0].size + 1 }

    invariant every rival: List<Face> {
      if rival.size > 0
          and allowed[..at].has(rival[0])
          and leads_to(rival[0], rival[1..])
          and has_match(rests, rival[1..], rare) {
        has_match(chains, rival, rare)
      }
    }

    if put_in_front(first, rests, rare) is some(chain) { chains.push(chain) }
  }

  chains
}

// The faces that follow none of the others. This is where the search spends its time. Any other
// face follows one of these, which is lighter, so the rest needn't be tried.
fn bare_among(faces: [Face]) -> List<Face> {
  claim every face in faces {
    result.has(face) == every other in faces { not face.builds_on(other) }
  }

  var bare = List<Face>(), samples = List<u32>()
  weighed = faces.map(face => (face.weight(), face)).sorted_by(it => it.0)
  prove every it in weighed { faces.has(it.1) and it.0 == it.1.weight() }
  prove every face in faces { weighed.has((face.weight(), face)) }
  for at, (_, face) in weighed {
    invariant every it in bare {
      faces.has(it) and every other in faces { not it.builds_on(other) }
    }

    invariant every i in 0..at {
      bare.has(weighed[i].1) or any it in bare { weighed[i].1.builds_on(it) }
    }

    if not follows_any(face, bare, samples) {
      prove every other in faces { not face.builds_on(other) } by {
        if face.builds_on(other) { followers_show_in_numbers(face, other) }
      }

      bare.push(face)
      samples.push(face.sample())
    }
  }

  bare
}

fn follows_any(face: Face, others: [Face], samples: [u32]) -> Bool {
  proved require samples == others.map(other => other.sample())
  claim result == any other in others { face.builds_on(other) }

  lacking = ~face.sample()
  prove every other in others {
    if face.builds_on(other) { (other.sample() & lacking) == 0 }
  } by {
    if face.builds_on(other) { followers_show_in_numbers(face, other) }
  }

  for i, sample in samples {
    if (sample & lacking) == 0 and face.follows(others[i]) { return true }
  }

  false
}

// Puts a face in front of the most familiar of the chains that can come after it.
fn put_in_front(first: Face, rests: [List<Face>], rare: Set<Face>) -> List<Face>? {
  claim (result is none) == every rest in rests { not leads_to(first, rest) }
  claim if result is some(chain) {
    any rest in rests { leads_to(first, rest) and chain == [first] + rest }
  }

  claim every rival: List<Face> {
    if rival.first() == first
        and leads_to(first, rival[1..])
        and has_match(rests, rival[1..], rare) {
      result is some(chain) and rare_count(chain, rare) <= rare_count(rival, rare)
    }
  }

  fitting = rests.filter(rest => rest.is_empty() or rest[0].follows(first))
  plainest = try fitting.min_by(rest => rest.count(face => rare.has(face)))
  prove every rest in fitting { rare_count(plainest, rare) <= rare_count(rest, rare) }

  prove rare_count([first] + plainest, rare) == Int(rare.has(first)) + rare_count(plainest, rare)
  prove every rival: List<Face> {
    if rival.size > 0 {
      rare_count(rival, rare) == Int(rare.has(rival[0])) + rare_count(rival[1..], rare)
    }
  }

  [first] + plainest
}

spec fn leads_to(first: Face, rest: [Face]) -> Bool { rest.size == 0 or rest[0].builds_on(first) }

// One of the chains begins as the rival does, and has no more rare words.
spec fn has_match(chains: [List<Face>], rival: [Face], rare: Set<Face>) -> Bool {
  any chain in chains {
    chain.first() == rival.first() and rare_count(chain, rare) <= rare_count(rival, rare)
  }
}

// A face that follows none of the others.
spec fn barest(faces: [Face]) -> Face {
  require faces.size > 0
  claim faces.has(result)
  claim every face in faces { not result.builds_on(face) }

  last = faces[faces.size - 1]
  if faces.size == 1 { return last }
  so_far = barest(faces[..faces.size - 1])
  if so_far.builds_on(last) { last } else { so_far }
}
