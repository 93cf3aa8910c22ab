// The guards against a press that wasn't meant. A held key acts once, and the second half of a
// double press doesn't land on what the first half uncovered.
import browser

import ../plane { Point }

// The two halves of a double press are at most this far apart.
const double_press_milliseconds = 500.0
const double_press_pixels = 30.0

data Lift { in_window: Point, time: F64 }

// The latest click or tap that ended off the chart.
var last_lift: Lift? = none

// When Enter last answered a question.
var answered_at: F64? = none

// The page's own keys make no move for one of these.
pub fn is_stray_key(event: KeyEvent) -> Bool { event.repeat or is_rest_of_answer(event) }

// A question hands the focus back, so the second half of a double Enter lands on what's behind it.
pub fn is_rest_of_answer(event: KeyEvent) -> Bool {
  event.key == "Enter" and @answered_at is some(time) and is_soon_after(time, event.time_stamp)
}

// If the first half of a double click closes a dialog, the second lands on the chart behind it.
pub fn is_rest_of_click(event: PointerEvent) -> Bool {
  @last_lift is some(first)
    and is_soon_after(first.time, event.time_stamp)
    and (in_window(event) - first.in_window).length() <= double_press_pixels
}

pub fn hear_lift(event: PointerEvent) {
  @last_lift = Lift { in_window: in_window(event), time: event.time_stamp }
}

// A key never bubbles out of a dialog, so this hears each one on its way in.
pub fn listen(page: HTMLElement) { page.on_keydown(event => hear_key(event), capture: true) }

fn hear_key(event: KeyboardEvent) {
  if event.repeat {
    if would_browser_act_again(event) { event.prevent_default() }
  } else if event.key == "Enter" and is_on(event, "[role=alertdialog] button") {
    @answered_at = window.performance.now()  // In a page test, the event has another clock.
  }
}

// It would close a dialog that has opened since the key went down, or press a control that has got
// the focus since. Stet already stops a held Enter from doing that.
fn would_browser_act_again(event: KeyboardEvent) -> Bool {
  event.key == "Escape" or (event.key == " " and is_on(event, "button, summary, [role=switch]"))
}

fn is_on(event: KeyboardEvent, selector: Str) -> Bool {
  event.target?.as<Element>()?.matches(selector) else false
}

fn is_soon_after(first: F64, second: F64) -> Bool { second - first <= double_press_milliseconds }
fn in_window(event: PointerEvent) -> Point { Point { x: event.client_x, y: event.client_y } }
