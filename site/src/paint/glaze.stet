// What the kiln does to a finished tile.
import browser
import math { pi }
import ../layout { height, width }
import ../scene { Scene }
import ./brush { Pen }

// These are the colors of the leaves and of the birds, as red, green and blue.
pub table Glaze | leaves: Str  | birds: Str {
  copper        | "52 140 84"  | "44 104 178"
  cobalt        | "44 104 178" | "212 96 48"
  turquoise     | "20 150 150" | "190 56 64"
  iron          | "200 98 34"  | "26 132 128"
  manganese     | "130 72 140" | "60 140 80"
}

pub fn of(scene: Scene) -> Glaze { Glaze.all[(scene.seed - 1).floor_mod(Glaze.all.size)] }

// A color deepens as the tile is fired.
pub fn tint(rgb: Str, scene: Scene) -> Text { "rgb({rgb} / {0.8 * scene.fired})" }

// Lays a honey-colored gloss over all that's been painted, and the kiln's glow while it's firing.
pub fn paint(pen: Pen, scene: Scene) {
  pen.save()
  pen.global_composite_operation = :source_atop
  pen.global_alpha = scene.fired
  cover(pen, gloss(pen))
  pen.global_alpha = max((scene.fired * pi).sin(), 0.0)
  cover(pen, glow(pen))
  pen.restore()
}

fn cover(pen: Pen, gradient: CanvasGradient) {
  pen.fill_style = gradient
  pen.fill_rect(0, 0, width, height)
}

fn gloss(pen: Pen) -> CanvasGradient {
  gradient = pen.create_linear_gradient(0, 0, width, height)
  gradient.add_color_stop(0, "rgb(255 205 110 / 0.1)")
  gradient.add_color_stop(0.16, "rgb(255 255 255 / 0.3)")
  gradient.add_color_stop(0.2, "rgb(255 225 160 / 0.1)")
  gradient.add_color_stop(0.23, "rgb(255 255 255 / 0.2)")
  gradient.add_color_stop(0.26, "rgb(245 180 70 / 0.08)")
  gradient.add_color_stop(1, "rgb(205 125 20 / 0.2)")
  gradient
}

fn glow(pen: Pen) -> CanvasGradient {
  gradient = pen.create_radial_gradient(width / 2.0, height, 0, width / 2.0, height, width * 0.8)
  gradient.add_color_stop(0, "rgb(255 214 110 / 0.8)")
  gradient.add_color_stop(0.5, "rgb(255 120 20 / 0.75)")
  gradient.add_color_stop(1, "rgb(160 25 0 / 0.8)")
  gradient
}
