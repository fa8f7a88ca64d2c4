// A double click belongs to what its first press was on. If that has closed or moved, the rest is
// dropped, since nobody aimed it at what's there now. Stet only does this between two controls.
import browser
import ./painting

const grid = "[role=application]"

// What a press was aimed at, and the event that ended it.
data Press { element: Element, release: MouseEvent }

var latest: Press? = none
var is_stray = false

// These hear each event before anything in the page does.
pub fn listen() {
  window.on_pointerdown(event => check_time_and_place(event), capture: true)
  window.on_mousedown(event => check_count(event), capture: true)
  window.on_pointerup(event => remember(event), capture: true)
  window.on_click(event => drop_if_stray(event), capture: true)
}

// A finger has painted before the browser counts its tap, so the grid can't wait for that.
fn check_time_and_place(event: browser.PointerEvent) {
  @is_stray = event.target_element?.closest(grid) is not none
    and wait_for_repeat.running
    and @latest is some(last)
    and is_near(event, last.release)
    and is_on_another(event)
  if @is_stray { event.stop_propagation() }
}

fn is_near(event: browser.PointerEvent, earlier: MouseEvent) -> Bool {
  pixels = max((event.client_x - earlier.client_x).abs(), (event.client_y - earlier.client_y).abs())
  pixels <= if event.pointer_type == "mouse" { 8.0 } else { 32.0 }
}

// The browser's count follows the person's own speed of double click. If that's slow, the grid has
// just begun a stroke.
fn check_count(event: MouseEvent) {
  if event.detail > 1 and is_on_another(event) {
    @is_stray = true
    painting.cancel()
  }

  drop_if_stray(event)
}

fn is_on_another(event: MouseEvent) -> Bool {
  @latest is some(last) and not last.element.contains(event.target_element)
}

// A click that a key makes has a count of 0.
fn drop_if_stray(event: MouseEvent) {
  if not @is_stray or event.detail == 0 { return }
  event.prevent_default()
  event.stop_propagation()
}

fn remember(release: MouseEvent) {
  target = release.target_element else return
  element = if @is_stray and @latest is some(first) {
    first.element
  } else {
    target.closest("button, {grid}") else target
  }

  @latest = Press { element, release }
  wait_for_repeat()
}

action wait_for_repeat() {
  restart if running

  await sleep(500ms)
}
