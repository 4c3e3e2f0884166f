// A dialog that opens or closes puts something else under the pointer. This keeps a click or a tap
// from reaching what it wasn't meant for.
import browser
import ./point { Point, at }

const time_to_notice = 1s
const double_click_time = 500ms

// In pixels. A finger doesn't come down twice on the very same spot.
const double_click_reach = 24.0

type Press = meant | stray

// The press that has begun, and has yet to end in a click.
var press: Press? = none

// The click that's to blame if a dialog opens or closes now.
var latest_click: browser.PointerEvent? = none

// The last click that did open or close one, and when.
var first_half: (browser.PointerEvent, MonotonicTime)? = none

// A dialog that has opened by itself takes no press that begins before this.
var noticed_at = MonotonicTime.distant_past()

// How many times a dialog has opened or closed.
pub var dialog_changes = 0

// For a dialog that's opening by itself.
pub fn give_time_to_notice() {
  @noticed_at = Clock.monotonic() + time_to_notice
  @latest_click = none
}

// Every dialog draws one of these.
pub view Threshold() {
  task watch {
    on_exit(() => {
      @noticed_at = MonotonicTime.distant_past()
      note_change()
    })

    note_change()
    await until false
  }
}

fn note_change() {
  @dialog_changes += 1
  if @press is not none { @press = :stray }
  if @latest_click.take() is some(click) { @first_half = (click, Clock.monotonic()) }
}

fn place_of(event: browser.PointerEvent) -> Point { at(event.client_x, event.client_y) }

fn is_second_half(event: browser.PointerEvent) -> Bool {
  (click, then) = @first_half else return false
  Clock.monotonic() - then < double_click_time
    and place_of(event).distance(place_of(click)) <= double_click_reach
}

fn begin(event: browser.PointerEvent) {
  @press = if Clock.monotonic() < @noticed_at or is_second_half(event) { :stray } else { :meant }
  drop_if_stray(event)
}

fn end(click: browser.PointerEvent) {
  // Enter and Space send a click too, which counts no presses.
  if click.detail == 0 { return }
  drop_if_stray(click)
  if @press != :stray { @latest_click = click }
  @press = none
}

fn drop_if_stray(event: Event) {
  if @press != :stray { return }
  event.stop_propagation()
  event.prevent_default()
}

// These hear each event before any control does. It's a mousedown that would move the focus.
task listen {
  window.on_pointerdown(event => begin(event), capture: true)
  window.on_mousedown(event => drop_if_stray(event), capture: true)
  window.on_click(event => end(event), capture: true)
  window.on_keydown(event => if not event.repeat { @latest_click = none }, capture: true)
  await until false
}
