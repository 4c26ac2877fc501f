// The ways to a tile that isn't on a shelf.
import icons { Icon }
import locale
import ../bench
import ../daily
import ../studio
import ./new_tile { NewTile }

pub view Menu() {
  var shows_new_tile = false

  <div id="menu">
    <button class="plain" on.click={@shows_new_tile = true}>
      <Icon name={icons.pen_line}/>"New tile"
    </button>
    <button class="plain" on.click={open_today()}>
      <Icon name={icons.calendar}/>"Today's tile"
    </button>
  </div>
  if @shows_new_tile { <NewTile on.close={@shows_new_tile = false}/> }
}

// The date is read at the press, so a tab that's been open overnight gets the new day's tile.
fn open_today() {
  today = locale.local_date(Clock.now()) else panic("a device knows its own time zone")
  bench.go_to(daily.puzzle_on(today, studio.words))
}
