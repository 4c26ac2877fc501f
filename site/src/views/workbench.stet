// The tile that's being worked on, and the tools under it.
import browser
import icons { Icon }
import ../advice
import ../bench
import ../keys
import ../moves
import ../paint/postcard
import ../playback
import ../pointer
import ../scene { Guides, Scene }
import ../studio
import ../viewing
import ./rack { Rack }
import ./tile_picture { TilePicture }

pub view Workbench() {
  <section class="workbench" aria-label="Workbench">
    <div class="tile">
      <WorkingTile/>
      if bench.typed != "" { <TypedLetters/> }
    </div>
    <div class="tools">
      // After a click on a tool, Enter should cut the word and not press that tool again.
      <div
        class="toolbar"
        role="presentation"
        on.click={if event.click_count > 0 { Window.focus("tile") }}
      >
        <p id="advice" role="status">{advice.sentence}</p>
        if bench.is_workable { <CuttingButtons/> } else { <FinishedButtons/> }
      </div>
      if bench.is_workable {
        <div role="presentation" on.click={if event.click_count > 0 { focus_tile_in_place() }}>
          <Rack/>
        </div>
      }
    </div>
  </section>
}

// One letter follows another, so the rack has to stay where it is, even if the tile is out of view.
fn focus_tile_in_place() { document.element("canvas#tile").focus(prevent_scroll: true) }

view WorkingTile() {
  live guides = Guides {
    sketch: bench.sketch,
    clashes: bench.clashes,
    hovered: pointer.hovered,
    trail: pointer.trail,
  }

  live scene = Scene {
    ..Scene.of(studio.puzzle, viewing.tile_on_bench).at(playback.frame),
    guides: if bench.is_workable { @guides } else { none },
  }

  <TilePicture
    id="tile"
    scene={@scene}
    pixels={1600}
    role="img"
    aria-label="A clay tile that reads {@scene.face().word()}"
    tabindex="0"
    class.workable={bench.is_workable}
    on.keydown.enter={keys.enter(event)}
    on.pointerdown={pointer.down(event)}
    on.pointermove={pointer.move(event)}
    on.pointerup={pointer.up(event)}
    on.pointercancel={pointer.cancel()}
    on.pointerleave={pointer.leave()}
  />
}

// They lie over the tile's edge, so that nothing moves when a run begins.
view TypedLetters() {
  <p id="run" class.slipped={bench.has_slipped}>
    <small>"Typed "</small>
    <strong>{bench.typed}</strong>
    if bench.has_slipped { <small>" Can't be cut"</small> }
  </p>
}

view FinishedButtons() {
  <div class="buttons">
    <button class="ghost" on.click={playback.replay()}><Icon name={icons.play}/>"Replay"</button>
    <button
      class="ghost"
      on.click={await postcard.download(Scene.of(studio.puzzle, viewing.tile_on_bench))}
    >
      <Icon name={icons.download}/>"Save picture"
    </button>
    if viewing.exhibit is not none {
      <button class="primary" on.click={viewing.stop()}>"Back to the tile in play"</button>
    } else if studio.tile_in_play.history.size < studio.puzzle.target() {
      <button class="ghost" on.click={studio.choose_next()}>"Next tile"</button>
      <button class="primary" on.click={moves.start_afresh()}>"Try again"</button>
    } else {
      <button class="primary" on.click={studio.choose_next()}>"Next tile"</button>
    }
  </div>
}

view CuttingButtons() {
  <div class="buttons">
    <button class="ghost" on.click={bench.hint()}><Icon name={icons.lightbulb}/>"Hint"</button>
    <button class="ghost" disabled={not bench.can_rub_out} on.click={bench.rub_out()}>
      <Icon name={icons.eraser}/>"Rub out"
    </button>
    <button class="primary" disabled={bench.ready_word is none} on.click={moves.cut()}>
      if bench.ready_word is some(face) { "Cut {face.word()}" } else { "Cut" }
    </button>
  </div>
}
