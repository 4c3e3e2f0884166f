// The list of reprints.
import widgets/dialog
import widgets/list_keys
import ./current
import ./editions { Edition }
import ./honors { Best, Honors }
import ./play
import ./presses { Threshold }
import ./reprints { ReprintNumber, reprint_count }

// Three rows of these make up each par.
const columns = 5

pub view Shelf(on.close) {
  live open_number = if current.trip.edition is :reprint(number) { number } else { 1 }

  fn choose(number: ReprintNumber) {
    if current.trip.edition != :reprint(number) { play.open(:reprint(number)) }
    on.close()
  }

  <dialog.Dialog class="shelf" aria-label="Reprints" on.close={on.close()}>
    <Threshold/>
    <h2>"Reprints"</h2>
    <p>"It’s the same morning every time, and every printing gets it wrong in a new way."</p>
    <ol style.grid-template-columns="repeat({columns}, minmax(0, 1fr))">
      for number in 1..=reprint_count {
        <li>
          <Spine number={number} autofocus={number == @open_number} on.click={choose(number)}/>
        </li>
      }
    </ol>
    <footer><button class="primary" on.click={on.close()}>"Close"</button></footer>
  </dialog.Dialog>
}

view Spine(number: ReprintNumber, ...button) {
  live edition = Edition.reprint(number)

  <button
    id="reprint-{number}"
    class="plain"
    aria-current={if @edition == current.trip.edition { "page" } else { "false" }}
    on.keydown={move_focus(number, event)}
    ...
  >
    <span class="title">{@edition.title()}</span>
    <span class="marks">
      <span class="par">"par {@edition.par()}"</span>
      <Best edition={@edition}/>
      <Honors edition={@edition}/>
    </span>
  </button>
}

fn move_focus(from: ReprintNumber, key: KeyEvent) {
  to = match (list_keys.move_for(key.key, :row), list_keys.move_for(key.key, :column)) {
    (some(:first), _) => 1
    (some(:last), _) => reprint_count
    (some(:next), _) => from + 1
    (some(:previous), _) => from - 1
    (_, some(:next)) => from + columns
    (_, some(:previous)) => from - columns
    else => return
  }

  key.prevent_default()
  if 1 <= to <= reprint_count { Window.focus("reprint-{to}") }
}
