import ./play
import ./stage { Stage }
import ./story { clock_time }

view Page() {
  <main class="light">
    <Stage/>
    <time class="clock">{clock_time(play.now.tick)}</time>
    <button on.click={play.toggle_pause()}>
      if play.is_paused { "Play" } else { "Pause" }
    </button>
  </main>
}
