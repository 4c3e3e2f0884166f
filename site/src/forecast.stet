// How the morning will end if she gives no more orders, but lets a cart go once it has stopped.
import ./morning { Morning }

pub data Forecast {
  // The morning at noon, or as soon as every event has happened.
  outcome: Morning,
  // Whether it has her let a cart go. One that she leads to its errand comes loose itself.
  counts_on_letting_go: Bool,
}

pub fn foresee(now: Morning) -> Forecast {
  var ahead = copy now, counts_on_letting_go = false
  while not ahead.is_over() and not ahead.is_settled() {
    if ahead.is_holding_cart() {
      ahead.obey(:let_go) catch _ { panic("she can always let go before noon") }
      counts_on_letting_go = true
    }

    ahead.advance()
  }

  Forecast { outcome: ahead, counts_on_letting_go }
}
