// One More Scratch: turn one word into another by scratching more strokes into a clay tile.
import ./face { Face }
import ./scene { Scene }
import ./tile_picture { TilePicture }

view Page() {
  live face = Face.parse(".FOX.") else Face {}

  <div class="workshop dark">
    <header>
      <hgroup>
        <h1>"One More Scratch"</h1>
        <p>"Add strokes to make a new word. No scratch can be taken back."</p>
      </hgroup>
    </header>
    <main>
      <TilePicture
        id="tile"
        scene={Scene { seed: 0, face: @face }}
        pixels={1600}
        role="img"
        aria-label="A clay tile that reads {@face.word()}"
      />
    </main>
  </div>
}
