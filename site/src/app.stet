// One More Scratch: turn one word into another by scratching more strokes into a clay tile.
import widgets/dialog
import ./keys
import ./views/readings { Readings }
import ./views/shelf { Shelf }
import ./views/workbench { Workbench }

view Page() {
  <div id="top" class="workshop dark" on.keydown={keys.press(event)}>
    <header>
      <hgroup>
        <h1>"One More Scratch"</h1>
        <p>"Add strokes to make a new word. No scratch can be taken back."</p>
      </hgroup>
    </header>
    <main>
      <Workbench/>
      <Readings/>
    </main>
    <Shelf/>
    <dialog.ConfirmDialog/>
  </div>
}
