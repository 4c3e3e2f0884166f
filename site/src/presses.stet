// A dialog that opens or closes puts something else under the pointer. This keeps a click or a tap
// from reaching what it wasn't meant for.
import browser

const time_to_notice = 1s

type Press = meant | stray

// The press that has begun, and has yet to end in a click.
var press: Press? = none

// A dialog that has opened by itself takes no press that begins before this.
var noticed_at = MonotonicTime.distant_past()

// How many times a dialog has opened or closed.
pub var dialog_changes = 0

// For a dialog that's opening by itself.
pub fn give_time_to_notice() { @noticed_at = Clock.monotonic() + time_to_notice }

// Every dialog draws one of these.
pub view Threshold() {
  task watch {
    on_exit(() => {
      @noticed_at = MonotonicTime.distant_past()
      note_change()
    })

    note_change()
    await until false
  }
}

fn note_change() {
  @dialog_changes += 1
  if @press is not none { @press = :stray }
}

fn begin(event: browser.PointerEvent) {
  @press = if Clock.monotonic() < @noticed_at { :stray } else { :meant }
  drop_if_stray(event)
}

fn end(click: browser.PointerEvent) {
  // Enter and Space send a click too, which counts no presses.
  if click.detail == 0 { return }
  drop_if_stray(click)
  @press = none
}

fn drop_if_stray(event: Event) {
  if @press != :stray { return }
  event.stop_propagation()
  event.prevent_default()
}

// These hear each event before any control does. It's a mousedown that would move the focus.
task listen {
  window.on_pointerdown(event => begin(event), capture: true)
  window.on_mousedown(event => drop_if_stray(event), capture: true)
  window.on_click(event => end(event), capture: true)
  await until false
}
