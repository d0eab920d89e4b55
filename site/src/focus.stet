// The keys sing only while the stadium has the focus, and a click on a button takes that away. This
// file hands it back, and keeps it there through the rest of a double click.
import browser

pub const stadium_id = "stadium"

pub fn hand_keys_back() { Window.focus(stadium_id) }

// A click on any button in this hands the keys back, even if the button is disabled. Someone who
// works one by keyboard, which makes a click with no count, stays on it unless it's `even_by_key`.
pub view HandsKeysBack(children: view(), even_by_key: Bool = false, ...div) {
  <div
    class="hands-keys-back"
    role="presentation"
    on.click={if even_by_key or event.click_count > 0 { hand_keys_back() }}
    ...
  >
    children()
  </div>
}

// A click in this never begins a double click, so the next press counts however soon it comes.
pub view EveryPressCounts(children: view(), ...div) {
  <div class="every-press-counts" ...>children()</div>
}

// The rest of this file is about double clicks. A button hands the keys back at its first click,
// and may go or move. The second would take them away again, and work whatever is there.

// A browser counts clicks too late for the stadium, which sings as soon as a pointer is down. So a
// press also counts as more of a run if it's this soon after the last, and this near the first.
const longest_gap_ms = 500.0
const mouse_pixels = 8.0
const finger_pixels = 40.0

// A run of clicks began at `x` and `y`, on `control`.
data Run { x: F64, y: F64, control: Element?, lifted_at: F64 }

// After a click that handed the keys back, a press is `stray` if the button has left its place.
type Press = first | more | stray

var run: Run? = none
var press = Press.first

// This starts with the page, and hears each event before any control does.
task watch_presses {
  window.on_pointerdown(event => pointer_down(event), capture: true)
  window.on_pointerup(event => pointer_up(event), capture: true)
  window.on_mousedown(event => mouse_down(event), capture: true)
  window.on_click(event => click(event), capture: true)
}

fn pointer_down(event: browser.PointerEvent) {
  @press = if @run is some(run) and run.goes_on_with(event) { later_press() } else { :first }
  if @press == :stray { event.stop_propagation() }
}

fn pointer_up(event: browser.PointerEvent) {
  if @press != :first and edit @run is some(run) { run.lifted_at = event.time_stamp }
}

// This is the event that moves the focus, even for a finger.
fn mouse_down(event: MouseEvent) {
  // Someone may have set their double click to be slower.
  if @press == :first and event.detail > 1 { @press = later_press() }
  if @press != :first { event.prevent_default() }
}

fn click(event: browser.PointerEvent) {
  // A key that presses a button makes a click with no count.
  if event.detail == 0 { return }
  if @press == :stray { event.stop_propagation() }
  if @press != :first { return }

  if event.target_element?.closest(".every-press-counts") is not none {
    @run = none
  } else {
    (x, y) = (event.client_x, event.client_y)
    @run = Run { x, y, control: control_at(x, y), lifted_at: event.time_stamp }
  }
}

fn Run.goes_on_with(self, event: browser.PointerEvent) -> Bool {
  reach = if event.pointer_type == "mouse" { mouse_pixels } else { finger_pixels }
  event.time_stamp - @lifted_at <= longest_gap_ms
    and (event.client_x - @x).hypot(event.client_y - @y) <= reach
}

fn later_press() -> Press {
  begun = @run else return :first
  if document.active_element?.id != stadium_id { return :first }
  if control_at(begun.x, begun.y) == begun.control { :more } else { :stray }
}

fn control_at(x: F64, y: F64) -> Element? {
  element = try document.element_from_point(x, y)
  element.closest("button") else element
}
