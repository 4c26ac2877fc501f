// Asks for a word, and offers each place where it can stand.
import unicode
import ../face { Face }
import ../puzzles { Puzzle }
import ../studio
import ./card { Card }
import ./face_icon { FaceIcon }

pub view NewTile(on.close) {
  var entry = ""

  // A search can take a moment, so it waits until the whole word has been typed.
  var asked = ""

  <Card title="New tile" on.close={on.close()}>
    <form on.submit={@asked = unicode.trim(@entry).upper_ascii()}>
      <label>
        "Starting word"
        <input
          autofocus
          autocomplete="off"
          autocapitalize="characters"
          spellcheck="false"
          value={edit @entry}
          on.input={@asked = ""}
        />
      </label>
      <button class="primary" disabled={@entry.is_blank()}>"Show places"</button>
    </form>
    <Places word={@asked} on.pick={on.close()}/>
  </Card>
}

data Place { key face: Face, puzzle: Puzzle? }

view Places(word: Str, on.pick) {
  live places = studio.words.places_of(word)
    .map(face => Place { face, puzzle: Puzzle.from_face(face, studio.words) })

  live can_start = @places.any(place => place.puzzle is not none)

  <p id="answer" role="status">
    if word == "" {
      "A short word leaves the most room to grow."
    } else if @places.is_empty() {
      "{word} isn't in the word list."
    } else if @can_start {
      "Pick a place for {word}."
    } else {
      "No word can follow {word}, wherever it stands."
    }
  </p>
  if @can_start {
    <ul id="places">
      for place in @places {
        <li>
          <button
            class="plain"
            disabled={place.puzzle is none}
            on.click={
              on.pick()
              studio.go_to(place.puzzle else return)
            }
          >
            <FaceIcon face={place.face} earlier={place.face}/>
            <span class="sr-only">"{place.face.pattern()} "</span>
            if place.puzzle is some(puzzle) {
              "{puzzle.target()} words"
            } else {
              "No word can follow"
            }
          </button>
        </li>
      }
    </ul>
  }
}
