// Keeps a key from going on past what it was pressed for.
import browser

import ./pointer { double_press_milliseconds }

// When Enter last answered a question.
var answered_at: F64? = none

// A key never bubbles out of a dialog, so this hears each one on its way in.
pub fn listen(page: HTMLElement) { page.on_keydown(event => hear(event), capture: true) }

fn hear(event: KeyboardEvent) {
  if event.repeat {
    if would_act_again(event) { event.prevent_default() }
  } else if event.key == "Enter" and is_on(event, "[role=alertdialog] button") {
    @answered_at = window.performance.now()  // In a page test, the event has another clock.
  }
}

// The browser would close a dialog that has opened since the key went down, or press a control that
// has got the focus since. Stet already stops a held Enter from doing that.
fn would_act_again(event: KeyboardEvent) -> Bool {
  event.key == "Escape" or (event.key == " " and is_on(event, "button, summary, [role=switch]"))
}

fn is_on(event: KeyboardEvent, selector: Str) -> Bool {
  event.target?.as<Element>()?.matches(selector) else false
}

// A question hands the focus back, so the second half of a double Enter lands on what's behind it.
pub fn is_rest_of_answer(event: KeyEvent) -> Bool {
  event.key == "Enter"
    and @answered_at is some(time)
    and event.time_stamp - time <= double_press_milliseconds
}
