// The title, the choice of edition, and the instructions.
import icons { Icon }
import widgets/dialog
import widgets/shortcuts
import widgets/tooltips
import ./current
import ./sound
import ./controls { commands }
import ./editions { Edition, originals }
import ./honors { Honors }
import ./play
import ./presses { Threshold }
import ./shelf { Shelf }

pub view Masthead() {
  var shows_help = false
  var shows_reprints = false

  <header>
    <h1>"As Written in Chapter Three"</h1>
    <nav aria-label="Editions">
      for i, edition in originals key i { <Bookmark edition={edition}/> }
      <button
        aria-haspopup="dialog"
        aria-current={if current.trip.edition is :reprint(_) { "page" } else { "false" }}
        on.click={
          play.save_and_suspend()
          @shows_reprints = true
        }
      >
        "Reprints"
      </button>
    </nav>
    <div class="tools">
      <button
        aria-label="Sound"
        data-tip="Sound"
        aria-pressed={not sound.is_muted}
        on.click={sound.toggle_mute()}
      >
        <Icon name={if sound.is_muted { icons.volume_x } else { icons.volume_2 }}/>
      </button>
      <button
        aria-label="How to play"
        data-tip="How to play"
        on.click={
          play.save_and_suspend()
          @shows_help = true
        }
      >
        <Icon name={icons.circle_question_mark}/>
      </button>
    </div>
  </header>
  <tooltips.Tooltips/>
  if @shows_reprints { <Shelf on.close={@shows_reprints = false}/> }
  if @shows_help { <Help on.close={@shows_help = false}/> }
}

view Bookmark(edition: Edition) {
  live is_open = edition == current.trip.edition

  <button
    aria-current={if @is_open { "page" } else { "false" }}
    on.click={if not @is_open { play.open(edition) }}
  >
    {edition.title()}
    <Honors edition={edition}/>
  </button>
}

view Help(on.close) {
  <dialog.Dialog class="help" aria-label="How to play" on.close={on.close()}>
    <Threshold/>
    <h2>"How to play"</h2>
    <p>
      "Make the morning happen in the order that your book claims, by noon. An event waits until everyone and everything that it needs has arrived, so each small delay spreads."
    </p>
    <ul>
      <li>
        <b>"Ride"</b>
        " by clicking a street, or with the arrow keys or W, A, S and D. Click someone to follow them. If the map is wider than the window, a swipe or Shift with the left or right arrow scrolls it."
      </li>
      <li>
        <b>"Block"</b>
        " the street for as long as you stay. Whoever comes up to you takes the shortest way round, or waits if there’s none."
      </li>
      <li>
        <b>"Ring"</b>
        " to double the pace of the people near you for eight minutes. It also rouses anyone who hasn’t set out."
      </li>
      <li>
        <b>"Tow"</b>
        " a cart that’s beside you. It follows you anywhere, and comes loose where it’s wanted."
      </li>
    </ul>
    <p>
      "The times beside the book’s claims say what will happen if you do nothing more, except to let go of any cart once it stops. If you don’t like them, rewind."
    </p>
    <ul>
      <li>
        <b>"Par"</b>
        " is how many meddles it should take. Each Block, Ring or Tow that’s obeyed is one, and rewinding takes it back. Your best is the fewest that you’ve won with, and at or under par it earns a star."
      </li>
      <li>
        <b>"Show me"</b>
        ", on the noon page, plays a morning that wins in par. You can pause, hasten and rewind it, but give no orders, and it earns nothing. “Back to my morning” ends it."
      </li>
      <li>
        <b>"Take over"</b>
        " pauses a demonstration before noon and hands you the bicycle, with the town as it stands. That replaces the morning that you’d left. It earns no tick, best or star unless you go on from before the demonstration’s first order."
      </li>
      <li>
        <b>"Reprints"</b>
        " lists sixty more printings to make true, each with its own claims and par."
      </li>
    </ul>
    <shortcuts.Sheet commands={commands}/>
    <footer><button class="primary" autofocus on.click={on.close()}>"Close"</button></footer>
  </dialog.Dialog>
}
