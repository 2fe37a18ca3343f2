// The picture's top layer, which hears the pointer and the keys.
import ../state/hand
import ./layout { Point, height, width }

// The pointer that's held down. The tool is used when it lifts, so a drag can adjust the aim.
var pressed: Int? = none

pub view Surface(children: view()) {
  <svg
    id="village"
    viewBox="0 0 {width} {height}"
    role="application"
    tabindex="0"
    aria-label="The village. Aim with the arrow keys, and use the tool with Enter."
    on.pointerdown={press(event)}
    on.pointermove={move(event)}
    on.pointerup={lift(event)}
    on.pointercancel={let_go()}
    on.pointerleave={let_go()}
    on.blur={let_go()}
    on.keydown={press_key(event)}
  >
    children()
  </svg>
}

fn point_of(event: PointerEvent) -> Point {
  scale = F64(width) / event.width
  Point { x: event.x * scale, y: event.y * scale }
}

fn press(event: PointerEvent) {
  if event.button != 0 { return }
  @pressed = event.id
  move(event)
}

fn move(event: PointerEvent) { hand.aim_at(point_of(event).cell()) }

fn lift(event: PointerEvent) {
  if @pressed != event.id { return }
  @pressed = none
  hand.aim_at(point_of(event).cell())
  hand.use_tool()
}

fn let_go() {
  @pressed = none
  hand.aim_at(none)
}

fn press_key(event: KeyEvent) {
  if event.alt or event.ctrl or event.meta { return }
  match event.key {
    "ArrowLeft" => hand.move_aim(-1, 0)
    "ArrowRight" => hand.move_aim(1, 0)
    "ArrowUp" => hand.move_aim(0, 1)
    "ArrowDown" => hand.move_aim(0, -1)
    "Enter" | " " => hand.use_tool()
    "Escape" => let_go()
    else => return
  }

  event.prevent_default()
}
