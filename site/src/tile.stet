// A tile, and all the words that it has been.
import ./chain { is_as_good, is_chain, longest_from, strokes_build_up }
import ./face { Face }
import ./lexicon { Lexicon }

pub type Tile { pub readonly lexicon: Frozen<Lexicon>, pub readonly history: List<Face> }
  // A tile has only ever read as listed words, and each kept all the strokes of the one before.
  claim @history.size > 0 and is_chain(@history, @lexicon.faces)

// The claims say these where the code says `face` and `allows`.
pub spec fn Tile.latest(self) -> Face { @history[@history.size - 1] }

pub spec fn Tile.may_become(self, next: Face) -> Bool {
  @lexicon.faces.has(next) and next.builds_on(@latest())
}

// Whether more cuts, or none, could give the tile this history.
pub spec fn Tile.may_grow_into(self, chain: [Face]) -> Bool {
  is_chain(chain, @lexicon.faces) and @history.is_prefix_of(chain)
}

// Some way of playing on ends with this many words, and no way has more.
pub spec fn Tile.tops_out_at(self, word_count: Int) -> Bool {
  (any chain: List<Face> { @may_grow_into(chain) and chain.size == word_count })
    and (every chain: List<Face> {
      if @may_grow_into(chain) { chain.size <= word_count }
    })
}

pub fn Tile.start(first: Face, take lexicon: Frozen<Lexicon>) -> Tile? {
  claim (result is not none) == lexicon.faces.has(first)
  claim if result is some(tile) { tile.history == [first] and identical(tile.lexicon, lexicon) }

  if not lexicon.faces.has(first) { return none }
  Tile { lexicon, history: [first] }
}

pub fn Tile.face(self) -> Face {
  claim result == @latest()

  @history[@history.size - 1]
}

pub fn Tile.allows(self, next: Face) -> Bool {
  claim result == @may_become(next)

  next.follows(@face()) and @lexicon.faces.has(next)
}

// This is the only way that a tile changes. It returns false if the cut is refused.
pub fn Tile.cut(edit self, next: Face) -> Bool {
  claim result == (old self).may_become(next)
  claim if result { @history == old @history + [next] } else { identical(self, old self) }
  claim identical(@lexicon, old @lexicon)

  // No scratch is ever taken back, however long ago it was cut.
  claim every earlier in old @history { @latest().keeps(earlier) }

  is_allowed = @allows(next)
  if is_allowed { @history.push(next) }
  proof strokes_build_up(@history, @lexicon.faces)
  is_allowed
}

pub fn Tile.is_finished(self) -> Bool {
  claim result == every next: Face { not @may_become(next) }

  face = @face()
  not @lexicon.faces.any(next => next.follows(face))
}

// A new tile that has this one's first words, to try again from. There's none at its first word,
// which is a fresh tile, or at its last.
pub fn Tile.rewound_to(self, word_count: Int) -> Tile? {
  claim (result is not none) == (1 < word_count < @history.size)
  claim if result is some(tile) {
    tile.history == @history[..word_count] and identical(tile.lexicon, @lexicon)
  }

  // It's never a dead end, and none of the scratches that the later words added is in its way.
  claim if result is some(tile) {
    not tile.is_finished() and every later in @history[word_count..] { tile.may_become(later) }
  }

  if word_count <= 1 or word_count >= @history.size { return none }
  proof strokes_build_up(@history, @lexicon.faces)
  Tile { lexicon: @lexicon, history: @history[..word_count] }
}

// The longest chain that the starting word allows. Its size is the tile's target.
pub fn Tile.best_history(self) -> List<Face> {
  claim terminates
  claim never panics except ["deep recursion"]
  claim is_chain(result, @lexicon.faces) and result.first() == @history[0]
  claim every rival: List<Face> {
    if is_chain(rival, @lexicon.faces) and rival.first() == @history[0] {
      is_as_good(result, rival, @lexicon.rare)
    }
  }

  // Nobody is ever shown a target that they've already passed.
  claim @history.size <= result.size

  longest_from(@history[0], @lexicon.faces, @lexicon.rare)
}

// The longest chain from the word that the tile shows now, beginning with that word.
fn Tile.best_ending(self) -> List<Face> {
  claim terminates
  claim never panics except ["deep recursion"]
  claim is_chain(result, @lexicon.faces) and result.first() == @latest()
  claim every rival: List<Face> {
    if is_chain(rival, @lexicon.faces) and rival.first() == @latest() {
      is_as_good(result, rival, @lexicon.rare)
    }
  }

  claim if result.size > 1 { @may_become(result[1]) } else { @is_finished() }

  prove every next: Face {
    if @may_become(next) { is_chain([@latest(), next], @lexicon.faces) }
  }

  longest_from(@face(), @lexicon.faces, @lexicon.rare)
}

// `reachable` is the most words that a tile can end up with, after the cuts that it has had.
pub data Outlook { reachable: Int, hint: Face? }

pub fn Tile.outlook(self) -> Outlook {
  claim terminates
  claim never panics except ["deep recursion"]
  claim @tops_out_at(result.reachable)
  claim (result.hint is none) == @is_finished()
  claim (result.hint is none) == (result.reachable == @history.size)

  // Taking a hint never costs a word.
  claim if result.hint is some(hint) {
    @may_become(hint) and any chain: List<Face> {
      @may_grow_into(chain) and chain.size == result.reachable and chain.get(@history.size) == hint
    }
  }

  ending = @best_ending()
  spec last = @history.size - 1
  prove every chain: List<Face> {
    if @may_grow_into(chain) {
      is_chain(chain[last..], @lexicon.faces) and chain[last..].first() == @latest()
    }
  }

  whole = @history + ending[1..]
  prove @may_grow_into(whole)
  Outlook { reachable: whole.size, hint: whole.get(@history.size) }
}
