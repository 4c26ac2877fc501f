// One More Scratch: turn one word into another by scratching more strokes into a clay tile.
import icons { Icon }
import widgets/dialog
import ./inbox
import ./keys
import ./progress { Progress }
import ./saves
import ./sound
import ./studio
import ./viewing
import ./views/help { Help }
import ./views/menu { Menu }
import ./views/readings { Readings }
import ./views/refused_link { RefusedLink }
import ./views/score { Score }
import ./views/shelf { OwnShelf, Shelf }
import ./views/unreadable_tiles { UnreadableTiles }
import ./views/workbench { Workbench }

// A tile is only scrapped if it's finished, or the player has agreed.
claim before saves.start_afresh(_, seen) { seen.is_finished() or dialog.confirm returned true }
claim never uses Progress.start_afresh except [saves.start_afresh]

// Trying again from a word needs the same, unless the new tile has all of the old one's words.
claim before saves.try_again_from(_, seen, rewound) {
  seen.is_finished() or seen.history.is_prefix_of(rewound.history) or dialog.confirm returned true
}

claim never uses Progress.try_again_from except [saves.try_again_from]

// Nothing is cut or scrapped while a best tile or a sent one is being viewed.
claim before saves.cut(_, _) { viewing.exhibit is none }
claim before saves.start_afresh(_, _) { viewing.exhibit is none }
claim before saves.try_again_from(_, _, _) { viewing.exhibit is none }
claim never uses Progress.cut except [saves.cut]

// No tile is saved until whatever a crash took has come back. The page's only other saves are of
// the chosen start, the sent tile and the sound, which are in another area.
claim before saves.cut(_, _) { saves.is_restored }
claim before saves.start_afresh(_, _) { saves.is_restored }
claim before saves.try_again_from(_, _, _) { saves.is_restored }

claim never uses Storage.set except [
  saves.cut,
  saves.start_afresh,
  saves.try_again_from,
  studio.choose,
  inbox.receive,
  sound.toggle,
]

view Page() {
  var shows_help = false

  <div id="top" class="workshop dark" on.keydown={keys.press(event)}>
    <header>
      <hgroup>
        <h1>"One More Scratch"</h1>
        <p>"Add strokes to make a new word. No scratch can be taken back."</p>
      </hgroup>
      <div class="row">
        <SoundButton/>
        <button class="ghost" aria-label="How to play" on.click={@shows_help = true}>
          <Icon name={icons.circle_question_mark}/><span class="wide-only">"How to play"</span>
        </button>
      </div>
    </header>
    if saves.is_unreadable { <UnreadableTiles/> }
    if inbox.refusal is some(refusal) { <RefusedLink refusal={refusal}/> }
    <main>
      <Score/>
      <Workbench/>
      <Menu/>
      <Readings/>
    </main>
    <Shelf/>
    <OwnShelf/>
    if @shows_help { <Help on.close={@shows_help = false}/> }
    <dialog.ConfirmDialog/>
  </div>
}

view SoundButton() {
  live label = if sound.is_on { "Turn sound off" } else { "Turn sound on" }

  <button class="ghost icon" aria-label={@label} on.click={sound.toggle()}>
    <Icon name={if sound.is_on { icons.volume_2 } else { icons.volume_x }}/>
  </button>
}
