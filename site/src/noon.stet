// The page that's printed at noon: what she wrote, beside what happened, and the errata slip.
import icons { Icon }
import widgets/dialog
import ./art/figures { emblem }
import ./book { Erratum }
import ./commentary { report }
import ./current
import ./demonstration
import ./editions { Edition }
import ./honors { Best, Honors }
import ./morning { Happening, Morning }
import ./play
import ./presses { Threshold }
import ./prose { citation, correction, in_a_sentence, score, sentence }
import ./story { clock_time, exact_time }

pub view NoonPage(slip: List<Erratum>) {
  live edition = current.trip.edition

  <dialog.AlertDialog class="noon" aria-label="Noon" on.close={play.set_reading(false)}>
    <Threshold/>
    // The page opens by itself, so the focus starts where a key meant for the game does nothing.
    <h2 tabindex="-1" autofocus on.keydown={if event.key == " " { event.prevent_default() }}>
      "Noon, the 3rd of June, 1687"
    </h2>
    <Score/>
    // In a small window the slip is out of sight, so this goes above the claims.
    if slip.is_empty() and current.trip.earns_nothing() {
      <p class="none unearned">
        "You took this morning over, so it earns nothing. To be credited, give every order yourself."
      </p>
    }
    <div class="facing">
      <section>
        <h3>"What she wrote"</h3>
        <ol class="written">
          for line, statement in @edition.claims() key line {
            <li class.wrong={slip.any(erratum => erratum.line == line)}>{sentence(statement)}</li>
          }
        </ol>
        <Slip edition={@edition} slip={slip}/>
      </section>
      <section>
        <h3>"What happened"</h3>
        <Chronicle edition={@edition} morning={current.now}/>
      </section>
    </div>
    <footer>
      <button class="ghost" on.click={play.set_reading(false)}>"Back to the map"</button>
      if current.trip.is_demonstration {
        <button class="primary" on.click={demonstration.go_back()}>"Back to my morning"</button>
      } else {
        <WaysOn edition={@edition} is_won={current.trip.is_won()}/>
      }
    </footer>
  </dialog.AlertDialog>
}

view Score() {
  live edition = current.trip.edition
  live is_hers = not current.trip.is_demonstration

  <p class="score">
    if not @is_hers { <b class="demonstration">"Demonstration"</b> }
    <span>
      {@edition.title()}
      if @is_hers { <Honors edition={@edition}/> }
    </span>
    <span class="meddles">{score(current.trip.meddles(), @edition.par())}</span>
    if @is_hers { <Best edition={@edition}/> }
  </p>
}

view WaysOn(edition: Edition, is_won: Bool) {
  <button class.primary={not is_won} on.click={play.start_again()}>"Ride it again"</button>
  <button on.click={demonstration.start()}>"Show me"</button>
  if is_won and edition.next() is some(next) {
    <button class="primary" on.click={play.open(next)}>"On to {in_a_sentence(next)}"</button>
  }
}

view Slip(edition: Edition, slip: List<Erratum>) {
  <aside class="slip" aria-label="Errata slip">
    <h3>
      if slip.size == 1 { "Erratum" } else { "Errata" }
    </h3>
    if slip.is_empty() {
      <p class="none">"None. The author regrets nothing."</p>
      <p class="stamp">"As written"</p>
      if current.trip.is_won() and edition.next() is none {
        <p class="none">"That was the last reprint. History is now correct."</p>
      }
    } else {
      <ul class="errata">
        for erratum in slip {
          <li>
            <i>"{citation(edition)}, line {erratum.line + 1}. "</i>
            {correction(edition.claims()[erratum.line], erratum.fault)}
          </li>
        }
      </ul>
    }
  </aside>
}

view Chronicle(edition: Edition, morning: Morning) {
  live close = edition.claims()
    .filter(statement => statement.is_close(morning.record))
    .flat_map(statement => statement.events())
  live unhappened = morning.events.filter(event => morning.happening(event) is none)

  <ol class="chronicle">
    for i, happening in morning.record {
      <Entry happening={happening} position={i} is_close={@close.has(happening.event)}/>
    }
  </ol>
  if not @unhappened.is_empty() {
    <p class="unhappened">
      "By noon there had been no {@unhappened.map(event => event.title).join(" and no ")}."
    </p>
  }
}

view Entry(happening: Happening, position: Int, is_close: Bool) {
  <li style.animation-delay="{position * 110}ms">
    <time>
      {if is_close { exact_time(happening.beat) } else { clock_time(happening.beat) }}
    </time>
    <Icon name={emblem(happening.event)}/>
    <span>
      <span class="report">{report(happening.event)}</span>
      if happening.latecomer() is some(actor) { <small>"The {actor.title} came last."</small> }
    </span>
  </li>
}
