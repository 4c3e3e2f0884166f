// The buttons under the map, and the keys that do the same.
import icons { Icon }
import widgets/shortcuts
import ./current
import ./demonstration
import ./play
import ./prose { score }
import ./story { clock_time }
import ./timekeeper

pub table Command | keys: shortcuts.Keys | purpose: Str {
  block           | "b"                  | "Block the street, or open it"
  ring            | "r"                  | "Ring the bell"
  tow             | "t"                  | "Tow a cart, or let it go"
  pause           | "p"                  | "Pause, or play"
  hasten          | "f"                  | "Fast-forward"
  rewind          | "z"                  | "Go back ten minutes"
  step_back       | ","                  | "Go back a minute"
  step_forward    | "."                  | "Come forward a minute, after going back"
}

// Holding one of these keys does what dragging the timeline does.
pub fn Command.repeats(self) -> Bool { self is :step_back | :step_forward }

pub const commands: List<shortcuts.Command<Command>> = Command.all.map(command => {
  shortcuts.Command { id: command, label: command.purpose, keys: command.keys }
})

// At noon there's nothing left to do but go back.
fn is_disabled(command: Command) -> Bool {
  current.now.is_over() and command is not :rewind | :step_back
}

pub fn run(command: Command) {
  if is_disabled(command) { return }

  match command {
    :block => play.toggle_block()
    :ring => play.give(:ring)
    :tow => play.toggle_tow()
    :pause => play.toggle_pause()
    :hasten => timekeeper.toggle_haste()
    :rewind => play.rewind()
    :step_back => play.travel_by(-1)
    :step_forward => play.travel_by(1)
  }
}

pub view Controls() {
  // Faster lights up when there's only waiting left to do. That takes more than every claim being
  // on course: it stays dark while a cart is hitched, even one that will come loose by itself.
  live invites_haste = timekeeper.is_running
    and current.trip.expected_errata().is_empty()
    and current.now.bicycle.cart() is none

  <div class="controls">
    if current.trip.is_demonstration {
      <div class="group ways-out">
        <button class="back" on.click={demonstration.go_back()}>"Back to my morning"</button>
        <button disabled={current.now.is_over()} on.click={demonstration.take_over()}>
          "Take over"
        </button>
      </div>
    } else {
      <Meddles/>
    }
    <time class="clock">{clock_time(current.now.beat)}</time>
    <div class="group of-time" role="group" aria-label="Time">
      <Control command={:rewind} label="Rewind" icon={icons.rewind}/>
      <Control
        command={:pause}
        label={if timekeeper.is_paused { "Play" } else { "Pause" }}
        icon={if timekeeper.is_paused { icons.play } else { icons.pause }}
      />
      <Control
        command={:hasten}
        label="Faster"
        icon={icons.fast_forward}
        is_on={timekeeper.is_hastened}
        is_inviting={@invites_haste}
      />
    </div>
    <Tally/>
  </div>
}

view Meddles() {
  live is_towing = current.now.bicycle.cart() is not none

  <div class="group" role="group" aria-label="The bicycle">
    <Control
      command={:block}
      label="Block"
      icon={icons.construction}
      is_on={current.now.bicycle.stance == :blocking}
    />
    <Control command={:ring} label="Ring" icon={icons.bell_ring}/>
    <Control
      command={:tow}
      label="Tow"
      icon={icons.link}
      is_on={@is_towing}
      is_inviting={not @is_towing and current.now.cart_in_reach() is not none}
    />
  </div>
}

// In a small window the claims are out of sight, and this is all that she sees of them.
view Tally() {
  live claims = current.trip.edition.claims().size
  live on_course = @claims - current.trip.expected_errata().size
  live must_let_go =
    current.trip.forecast.counts_on_letting_go and not current.trip.is_demonstration

  <p class="tally">
    // Its tab says only "Reprints".
    if current.trip.edition is :reprint(_) { <b>{current.trip.edition.title()}</b> }
    <span class="meddles">{score(current.trip.meddles(), current.trip.edition.par())}</span>
    if current.trip.earns_nothing() { <span class="warning">"earns nothing"</span> }
    <span class="course" class.all={@on_course == @claims}>
      "{@on_course} of {@claims.with_noun("claim", "claims")} on course"
      if @must_let_go { " if you let go" }
    </span>
  </p>
}

view Control(
  command: Command,
  label: Str,
  icon: icons.Drawing,
  is_on: Bool? = none,
  is_inviting: Bool = false,
) {
  <button
    aria-label={label}
    aria-pressed={is_on}
    aria-keyshortcuts={command.keys}
    class.inviting={is_inviting}
    disabled={is_disabled(command)}
    on.click={run(command)}
  >
    <Icon name={icon}/>
    <span class="label">{label}</span>
    <kbd>{command.keys.upper_ascii()}</kbd>
  </button>
}
