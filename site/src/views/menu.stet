// The ways to a tile that isn't on a shelf.
import icons { Icon }
import ./new_tile { NewTile }

pub view Menu() {
  var shows_new_tile = false

  <div id="menu">
    <button class="plain" on.click={@shows_new_tile = true}>
      <Icon name={icons.pen_line}/>"New tile"
    </button>
  </div>
  if @shows_new_tile { <NewTile on.close={@shows_new_tile = false}/> }
}
