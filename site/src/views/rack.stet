// The alphabet as a row of keys, which shows what the cursor's space could become.
import icons { Icon }
import ../alphabet { Letter }
import ../bench
import ./glyph_icon { GlyphIcon }

pub view Rack() {
  live beneath = bench.face.glyphs[bench.sketch.cursor]

  <div class="rack" role="group" aria-label="Letters for space {bench.sketch.cursor + 1}">
    for letter in Letter.all {
      fits = letter.glyph().contains(@beneath)
      <button
        class="plain letter"
        class.fits={fits}
        aria-label={if fits { letter.capital() } else { "{letter.capital()}, which doesn't fit" }}
        on.click={bench.write(letter)}
      >
        <GlyphIcon glyph={letter.glyph()} earlier={if fits { @beneath } else { letter.glyph() }}/>
        <small>{letter.capital()}</small>
      </button>
    }
    <button class="plain" aria-label="Previous space" on.click={bench.move_cursor(-1)}>
      <Icon name={icons.arrow_left}/>
    </button>
    <button class="plain" aria-label="Next space" on.click={bench.move_cursor(1)}>
      <Icon name={icons.arrow_right}/>
    </button>
  </div>
}
