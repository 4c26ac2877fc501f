// The tile's angular alphabet. Its letters share as many strokes as they can and still be read,
// which is why I stands at the left of its space.
import ./glyph { Glyph, Stroke }

pub type Letter =
  | a
  | b
  | c
  | d
  | e
  | f
  | g
  | h
  | i
  | j
  | k
  | l
  | m
  | n
  | o
  | p
  | q
  | r
  | s
  | t
  | u
  | v
  | w
  | x
  | y
  | z

// Most letters are another letter and a stroke or two.
fn strokes_of(letter: Letter) -> List<Stroke> {
  match letter {
    :a => strokes_of(:h) + [:top]
    :b => strokes_of(:r) + [:bottom]
    :c => strokes_of(:l) + [:top]
    :d => strokes_of(:i) + [:upper_bow, :lower_bow]
    :e => strokes_of(:f) + [:bottom]
    :f => strokes_of(:i) + [:top, :left_bar]
    :g => strokes_of(:c) + [:lower_right, :right_bar]
    :h => strokes_of(:i) + [:left_bar, :right_bar, :upper_right, :lower_right]
    :i => [:upper_left, :lower_left]
    :j => [:upper_right, :lower_right, :bottom]
    :k => strokes_of(:i) + [:left_bar, :northeast, :southeast]
    :l => strokes_of(:i) + [:bottom]
    :m => strokes_of(:i) + [:northwest, :northeast, :upper_right, :lower_right]
    :n => strokes_of(:i) + [:northwest, :southeast, :upper_right, :lower_right]
    :o => strokes_of(:u) + [:top]
    :p => strokes_of(:f) + [:northeast]
    :q => strokes_of(:o) + [:southeast]
    :r => strokes_of(:p) + [:southeast]
    :s => [:top, :upper_left, :left_bar, :right_bar, :lower_right, :bottom]
    :t => [:top, :upper_middle, :lower_middle]
    :u => strokes_of(:l) + [:upper_right, :lower_right]
    :v => strokes_of(:i) + [:southwest, :northeast]
    :w => strokes_of(:i) + [:southwest, :southeast, :upper_right, :lower_right]
    :x => [:northwest, :northeast, :southwest, :southeast]
    :y => [:northwest, :northeast, :lower_middle]
    :z => [:top, :northeast, :southwest, :bottom]
  }
}

const glyphs: List<Glyph> = Letter.all.map(letter => Glyph.of(strokes_of(letter)))

pub fn Letter.glyph(self) -> Glyph { glyphs[Int(self)] }

pub fn Letter.capital(self) -> Text { @name.upper_ascii() }

// Reads one letter, in either case.
pub fn Letter.parse(text: Str) -> Letter? { Letter.from_name(text.lower_ascii()) }

// The letter that has exactly these strokes.
pub fn letter_of(glyph: Glyph) -> Letter? {
  Letter.all.first_where(letter => letter.glyph() == glyph)
}

// The letters that can be made by adding at least one stroke to a glyph.
pub fn letters_after(glyph: Glyph) -> List<Letter> {
  Letter.all.filter(letter => letter.glyph() != glyph and letter.glyph().contains(glyph))
}
