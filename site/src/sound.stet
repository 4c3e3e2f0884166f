// Bells, mostly. They're made on the spot, so there's nothing to download.
import browser
import storage
import ./morning { Morning, Order }

type Sound = bicycle_bell | grumble | event | noon

// `delay` and `length` are in seconds.
pub data Note { pitch: F64, delay: F64, length: F64 }

fn note(pitch: F64, delay: F64, length: F64) -> Note { Note { pitch, delay, length } }

fn notes(sound: Sound) -> List<Note> {
  match sound {
    :bicycle_bell => [note(2093.0, 0.0, 0.2), note(2217.0, 0.06, 0.2), note(2093.0, 0.16, 0.7)]
    :grumble => [note(196.0, 0.0, 0.15), note(147.0, 0.13, 0.3)]
    :event => [note(523.3, 0.0, 0.5), note(659.3, 0.1, 0.5), note(784.0, 0.2, 0.9)]
    :noon => [
      note(329.6, 0.0, 1.5), note(261.6, 0.4, 1.5), note(293.7, 0.8, 1.5), note(196.0, 1.2, 2.5),
    ]
  }
}

live muted = storage.slot("muted", false)
pub live is_muted = @muted.value

var audio: AudioContext? = none

pub fn toggle_mute() { @muted.set(not @is_muted) }

// A browser allows sound only from a click or a key press, so this is called on each of those.
pub fn wake() {
  if @is_muted or @audio is not none { return }
  if window.supports("AudioContext") { @audio = AudioContext() }
}

pub fn play_order(order: Order) {
  if order == :ring { play(:bicycle_bell) }
}

// Plays whatever has happened in the morning's latest beat.
pub fn play_news(morning: Morning) {
  if morning.record.last()?.beat == morning.beat { play(:event) }
  if morning.walkers.any(walker => walker.turned_at == morning.beat) { play(:grumble) }
  if morning.is_over() { play(:noon) }
}

fn play(sound: Sound) {
  if @is_muted { return }

  // A button's own handler runs before the page hears the click.
  wake()
  context = @audio else return
  for each_note in notes(sound) { Speaker.strike(context, each_note) }
}

// It's a port so that a test can listen.
pub port Speaker {
  strike(context: AudioContext, struck: Note)
}

pub data BrowserSpeaker {}

pub BrowserSpeaker is Speaker {
  fn strike(self, context: AudioContext, struck: Note) {
    start = context.current_time + struck.delay
    tone = OscillatorNode(context, frequency: struck.pitch, type: :triangle)
    volume = GainNode(context)
    volume.gain.set_value_at_time(0.1, start)
    volume.gain.exponential_ramp_to_value_at_time(0.001, start + struck.length)
    tone.connect(volume)
    volume.connect(context.destination)
    tone.start(start)
    tone.stop(start + struck.length)
  }
}
