// The picture's top layer, which hears the pointer and the keys.
import browser
import ../state/hand
import ../state/ringing
import ../state/town
import ./layout { Point, height, width }
import ./slips
import ./strumming { crossed, touched }

// The pointer that's held down. The tool is used when it lifts, so a drag can adjust the aim.
var pressed: PointerEvent? = none

// Where each pointer last was, since several fingers can strum at once.
var last_points = Map<Int, Point>()

pub view Surface(children: view()) {
  <svg
    id="village"
    class.strumming={hand.tool == :strum}
    viewBox="0 0 {width} {height}"
    role="application"
    tabindex="0"
    aria-label="The village. Aim with the arrow keys, and use the tool with Enter."
    on.pointerdown={press(event)}
    on.pointermove={move(event)}
    on.pointerup={lift(event)}
    on.pointercancel={leave(event)}
    on.pointerleave={leave(event)}
    on.blur={let_go()}
    on.keydown={press_key(event)}
  >
    children()
  </svg>
}

fn point_of(event: PointerEvent) -> Point {
  scale = F64(width) / event.width
  Point { x: event.x * scale, y: event.y * scale }
}

fn press(event: PointerEvent) {
  if event.button != 0 or slips.is_second_half(event) { return }
  @pressed = event
  _ = @last_points.swap_remove(event.id)
  if hand.tool == :strum { ringing.strum(touched(town.notes, point_of(event))) }
  move(event)
}

fn move(event: PointerEvent) {
  point = point_of(event)
  hand.aim_at(if hand.tool == :strum { none } else { point.cell() })
  if hand.tool == :strum and @last_points.get(event.id) is some(from) {
    notes = crossed(town.notes, from, point)
    if not notes.is_empty() { ringing.strum(notes) }
  }

  @last_points[event.id] = point
}

fn lift(event: PointerEvent) {
  began = @pressed else return
  if began.id != event.id { return }
  @pressed = none
  if hand.tool == :strum { return }
  if slips.may_have_stopped_scroll(began) {
    use_tool_if_clicked(point_of(event))
  } else {
    use_tool_at(point_of(event))
  }
}

// The browser follows a tap with a click at once, but sends none for a touch that stopped a scroll.
action use_tool_if_clicked(point: Point) {
  restart if running

  await race(
    () => await Window.wait_for(["pointerdown"]),
    () => {
      _ = await document.element("svg#village").next_click()
      use_tool_at(point)
      let_go()
    },
  )
}

fn use_tool_at(point: Point) {
  hand.aim_at(point.cell())
  hand.use_tool()
}

fn leave(event: PointerEvent) {
  _ = @last_points.swap_remove(event.id)
  let_go()
}

fn let_go() {
  @pressed = none
  hand.aim_at(none)
}

fn press_key(event: KeyEvent) {
  if event.alt or event.ctrl or event.meta { return }
  match event.key {
    "ArrowLeft" => move_aim(-1, 0)
    "ArrowRight" => move_aim(1, 0)
    "ArrowUp" => move_aim(0, 1)
    "ArrowDown" => move_aim(0, -1)
    "Enter" | " " => hand.use_tool()
    "Escape" => let_go()
    else => return
  }

  event.prevent_default()
}

// A small window shows only part of the village, so it scrolls to keep up with the aim.
action move_aim(across: Int, up: Int) {
  restart if running

  hand.move_aim(across, up)
  await next_draw()
  Window.scroll_into_view("aim")
}
