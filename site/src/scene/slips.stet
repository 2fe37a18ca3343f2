// Presses that land on the village, but may have been meant for something else. Times are in
// milliseconds, and come from the events, since a busy page hears of a press late.
import browser

// A busy page also hears little of a scroll, so one isn't over just because it has gone quiet.
const longest_silence = 2000.0

// A finger that's on its way to stop a scroll may land just after it has ended.
const afterglide = 300.0

// The halves of a double press come within this time, and within this many pixels.
const double_press_time = 500.0
const double_press_reach = 24.0

var at_rest_from = 0.0
var last_press_elsewhere: PointerEvent? = none

// The page hands over each press as it begins, and again as it ends, since either may close a
// thing.
pub fn hear_press(event: PointerEvent) {
  target = browser.event_of(event.handle)?.target?.as<Element>()
  if target?.id != "village" { @last_press_elsewhere = event }
}

// If something else was just pressed at this spot, it lay over the village and has closed.
pub fn is_second_half(press: PointerEvent) -> Bool {
  first = @last_press_elsewhere else return false
  press.time_stamp - first.time_stamp <= double_press_time
    and (press.client_x - first.client_x).hypot(press.client_y - first.client_y)
      <= double_press_reach
}

// Ask this as the pointer lifts, by when the page has heard of any scroll that it stopped.
pub fn may_have_stopped_scroll(press: PointerEvent) -> Bool {
  (press.touch or press.pen) and press.time_stamp < @at_rest_from
}

fn hear_scroll(event: Event) {
  margin = if event.type == "scroll" { longest_silence } else { afterglide }
  @at_rest_from = event.time_stamp + margin
}

task follow_scrolling {
  document.on_scroll(event => hear_scroll(event), capture: true)
  document.on_scrollend(event => hear_scroll(event), capture: true)

  // A page that fingers have zoomed scrolls without telling the document.
  await Window.wait_for(["touchstart"])
  if window.visual_viewport is some(viewport) { viewport.on_scroll(event => hear_scroll(event)) }

  // A listener lasts only as long as the task that added it, so this task must never end.
  await until false
}
