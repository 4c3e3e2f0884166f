import widgets/shortcuts
import widgets/toasts
import ./captions
import ./current
import ./kept
import ./layout { beside_map, least_map_width }
import ./timeline { Timeline }
import ./chapter { Chapter }
import ./controls { Controls, commands }
import ./masthead { Masthead }
import ./noon { NoonPage }
import ./play
import ./sound
import ./stage { Stage, scroll_map }
import ./steering { direction_of }
import ./town
import ./trip { Trip }

with sound.Speaker = sound.BrowserSpeaker {}

// Every order goes through the function that saves it, and there's one way to save a morning.
claim never uses Trip.obey except [current.obey]
claim never uses kept.save except [current.save]

var listener = shortcuts.Listener()

fn press(key: KeyEvent) {
  if key.ctrl or key.meta or key.alt { return }

  sound.wake()
  name = key.key.lower_ascii()
  if direction_of(name) is not none {
    key.prevent_default()
    if key.shift and name is "arrowleft" | "arrowright" and scroll_map(name == "arrowleft") {
      return
    }

    if not key.repeat { play.hold_key(name) }
  } else if @listener.press(key, commands) is some(command) {
    if command.repeats() or not key.repeat { controls.run(command) }
  }
}

view Page() {
  <div
    class="desk light"
    style.--town-width={town.width}
    style.--town-height={town.height}
    style.--least-map-width="{least_map_width}px"
    style.--beside-map="{beside_map}px"
    role="presentation"
    on.click={sound.wake()}
    on.keydown={press(event)}
    on.keyup={play.release_key(event.key.lower_ascii())}
  >
    <Masthead/>
    <main class="spread">
      <section class="leaf map-leaf" aria-label="The map">
        <Stage/>
        <div class="caption-row">
          <p class="caption" role="status">{captions.words}</p>
          if current.now.is_over() {
            <button class="link" on.click={play.set_reading(true)}>"Read it"</button>
          }
        </div>
        <Controls/>
      </section>
      <section class="leaf text-leaf" aria-label="The book">
        <Chapter/>
        <Timeline/>
      </section>
    </main>
    if play.is_reading and current.trip.slip() is some(slip) {
      // Her own page opens afresh after a demonstration's, so that the focus starts at its heading.
      <NoonPage key={current.trip.is_demonstration} slip={slip}/>
    }
    <toasts.ToastList/>
  </div>
}
