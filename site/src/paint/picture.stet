// Paints a whole scene on a canvas.
import browser
import ../layout
import ../scene { Scene }
import ./glaze
import ./lettering
import ./ornament
import ./pencil
import ./ruling
import ./slab

// The canvas may have any number of pixels, as long as it has the tile's proportions.
pub fn paint(canvas: HTMLCanvasElement, scene: Scene) {
  pen = canvas.get_context("2d") else return
  scale = F64(canvas.width) / layout.width
  pen.set_transform(scale, 0, 0, scale, 0, 0)
  pen.clear_rect(0, 0, layout.width, layout.height)

  slab.paint(pen, scene.seed)
  ruling.paint(pen, scene.face())
  ornament.paint(pen, scene)
  if scene.guides is some(guides) { pencil.paint_under_scratches(pen, guides) }
  lettering.paint(pen, scene)
  if scene.guides is some(guides) { pencil.paint_over_scratches(pen, guides) }
  if scene.fired > 0.0 { glaze.paint(pen, scene) }
}
