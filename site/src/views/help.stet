// The rules, and a chart of what each letter can become.
import icons { Icon }
import widgets/shortcuts
import ../alphabet { Letter, letters_after }
import ../keys
import ./card { Card }
import ./glyph_icon { GlyphIcon }

pub view Help(on.close) {
  <Card class="help" title="How to play" on.close={on.close()}>
    <ol>
      <li>
        <strong>"Pencil in a new word. "</strong>
        "It has to keep every stroke that's cut, in the same place. Drag from dot to dot, or choose "
        "a space and then pick or type a letter. You can also type a whole word, and it will find "
        "its own place. The letters that you type show on the tile. If one doesn't fit, or there are "
        "too many, nothing can be cut until they spell a word that can follow. Escape clears them. "
        "Straight after a hint, typing rubs the hint out and begins a new word. Over any other "
        "pencil, or a hint's once you've chosen another space, typed letters only fill spaces one at "
        "a time, so check the word on the button before you cut."
      </li>
      <li>
        <strong>"Cut it, "</strong>
        "with the button or Enter. Pencil rubs out, but a scratch is there for good."
      </li>
      <li>
        <strong>"Make as many words as you can. "</strong>
        "When no listed word can follow, the tile is fired. Each word earns two leaves, and a "
        "longest chain earns the birds."
      </li>
      <li>
        <strong>"Try again from a word. "</strong>
        "On a finished tile of yours, or your best one, pick a word in its list, other than the first "
        "or the last. The button that appears begins a new tile with the words up to that one "
        "already cut. Your best tile is kept."
      </li>
    </ol>
    <h3>"More tiles"</h3>
    <p>
      <strong>"New tile "</strong>
      "starts from any listed word, in any place where another word can follow it. Each place is a "
      "different start, with its own target. One that isn't on the shelf joins “Your tiles” at its "
      "first cut."
    </p>
    <p>
      <strong>"Today's tile "</strong>
      "is the same for everyone on the same date, and changes at your midnight."
    </p>
    <p>
      <strong>"Share "</strong>
      "copies a link to your start. If the tile is finished, or is your best, the link sends its "
      "words too. Your friend can see them after finishing a tile from that start, and until "
      "choosing another. A link never changes anyone's own tiles."
    </p>
    <h3>"What each letter can become"</h3>
    <ul id="changes">
      for letter in Letter.all { <Changes letter={letter}/> }
    </ul>
    <p class="muted">"The other letters can't change."</p>
    <h3 class="wide-only">"Keys"</h3>
    <shortcuts.Sheet class="wide-only" commands={keys.commands}/>
  </Card>
}

view Changes(letter: Letter) {
  live later = letters_after(letter.glyph())

  if not @later.is_empty() {
    names = @later.map(next => next.capital()).join(", ")
    <li aria-label="{letter.capital()} can become {names}">
      <GlyphIcon glyph={letter.glyph()} earlier={letter.glyph()}/>
      <Icon name={icons.arrow_right}/>
      for next in @later {
        <GlyphIcon glyph={next.glyph()} earlier={letter.glyph()}/>
      }
    </li>
  }
}
