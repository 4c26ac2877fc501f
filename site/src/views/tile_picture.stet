import browser
import ../layout
import ../paint/picture
import ../scene { Scene }

// A canvas that's `pixels` wide, and is painted again whenever its scene changes, or the browser
// has wiped it by restarting its graphics.
pub view TilePicture(scene: Scene, pixels: Int, ...canvas) {
  var mounted: HTMLCanvasElement? = none

  task repaint {
    restart on scene, @mounted is none

    canvas = copy @mounted else return
    loop {
      picture.paint(canvas, scene)
      _ = await canvas.next_contextrestored()
    }
  }

  <canvas
    width={pixels}
    height={(F64(pixels) * layout.height / layout.width).round()}
    on.mount={@mounted = element}
    ...
  ></canvas>
}
