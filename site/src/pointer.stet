// Drawing on the tile with a mouse, a pen or a finger.
import ./bench
import ./layout
import ./point { Point }
import ./tracing { Trail }

// Only the pointer that was pressed last draws, so two fingers never share a trail.
data Press { pointer_id: Int, trail: Trail }

var press: Press? = none
var resting_at: Point? = none

pub live trail: List<Point> = @press?.trail.points else []

// The stroke that a click would pencil in or rub out.
pub live hovered = if @resting_at is some(point) {
  tracing.stroke_near(point, bench.sketch.cursor)
} else {
  none
}

// One finger may still be down when another opens the best tile.
task drop_old_press {
  run while not bench.is_workable

  cancel()
}

fn position(event: PointerEvent) -> Point { Point(event.x, event.y) * (layout.width / event.width) }

pub fn down(event: PointerEvent) {
  if event.button != 0 or not bench.is_workable { return }
  @resting_at = none
  @press = Press { pointer_id: event.id, trail: Trail(position(event)) }
}

pub fn move(event: PointerEvent) {
  if edit @press is some(press) {
    if press.pointer_id != event.id { return }
    bench.draw(edit press.trail, position(event))
  } else if not event.touch {
    @resting_at = position(event)
  }
}

pub fn up(event: PointerEvent) {
  if @press is some(press) and press.pointer_id == event.id {
    if press.trail.is_tap() { tap(press.trail.points[0]) }
    @press = none
  }
}

pub fn cancel() { @press = none }

pub fn leave() { @resting_at = none }

// The first tap on a space only moves the cursor there, and so leaves no stray mark.
fn tap(point: Point) {
  space = layout.space_at(point)
  if space != bench.sketch.cursor {
    bench.move_cursor(space - bench.sketch.cursor)
  } else if tracing.stroke_near(point, space) is some(scratch) {
    bench.toggle(scratch)
  }
}
