import browser
import ../layout
import ../paint/picture
import ../scene { Scene }

// A canvas that's `pixels` wide, and is painted again whenever its scene changes.
pub view TilePicture(scene: Scene, pixels: Int, ...canvas) {
  var mounted: HTMLCanvasElement? = none

  task repaint {
    restart on scene, @mounted is none

    if @mounted is some(canvas) { picture.paint(canvas, scene) }
  }

  <canvas
    width={pixels}
    height={(F64(pixels) * layout.height / layout.width).round()}
    on.mount={@mounted = element}
    ...
  ></canvas>
}
