// The book's page, marked up with how each claim is likely to fare.
import icons { Icon }
import ./art/figures { emblem }
import ./book { Claim }
import ./current
import ./margin { marginal_note }
import ./play
import ./prose { opening, sentence }
import ./story { Event, clock_time, exact_time }

pub view Chapter() {
  live edition = current.trip.edition
  live errata = current.trip.expected_errata()

  <p class="running-head">
    <span>"A History of Nether Tarrying"</span>
    <span>
      if @edition.page() is some(page) { {page} } else { {@edition.title()} }
    </span>
  </p>
  <h2>"III. The Famous Morning"</h2>
  if opening(@edition) is some(words) { <p class="opening">{words}</p> }
  <ol class="claims">
    for line, statement in @edition.claims() key line {
      <ClaimLine statement={statement} is_wrong={@errata.any(erratum => erratum.line == line)}/>
    }
  </ol>
  <p class="marginal-note">{marginal_note(current.trip)}</p>
}

view ClaimLine(statement: Claim, is_wrong: Bool) {
  live is_close = statement.is_close(current.trip.forecast.outcome.record)

  <li class.wrong={is_wrong}>
    <span class="mark" role="img" aria-label={if is_wrong { "Off course" } else { "On course" }}>
      <Icon name={if is_wrong { icons.x } else { icons.check }}/>
    </span>
    <p class="sentence">{sentence(statement)}</p>
    <p class="times">
      for event in statement.events() { <Timing event={event} is_close={@is_close}/> }
    </p>
  </li>
}

view Timing(event: Event, is_close: Bool) {
  live has_happened = current.now.happening(event) is not none
  live when = match current.trip.forecast.outcome.happening(event) {
    some(happening) => {
      time = if is_close { exact_time(happening.beat) } else { clock_time(happening.beat) }
      "{if @has_happened { "at" } else { "due" }} {time}"
    }
    none => "not by noon"
  }

  <span class="timing" class.happened={@has_happened}>
    <Icon name={emblem(event)}/>"{event.title} {@when}"
  </span>
}
