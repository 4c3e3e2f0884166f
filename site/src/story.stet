// Who was about on the famous morning, and what they had to get done.
import ./town { Corner }

// The morning runs from nine until noon, and is counted in beats, the clock's smallest step.
pub const beats_per_minute = 10
pub const noon = 180 * beats_per_minute

// An actor is a person or a cart. `pace` is in hundredths of a stone a beat, and `sets_out` is in
// minutes after nine.
pub table Actor | title: Str  | is_cart: Bool | home: Corner | pace: Int | sets_out: Int {
  messenger     | "Messenger" | false         | :gate        | 18        | 0
  mayor         | "Mayor"     | false         | :inn         | 12        | 0
  captain       | "Captain"   | false         | :battery     | 20        | 0
  poet          | "Poet"      | false         | :forge       | 15        | 0
  bishop        | "Bishop"    | false         | :palace      | 4         | 10
  bride         | "Bride"     | false         | :ropewalk    | 12        | 30
  statue        | "Statue"    | true          | :tannery     | 4         | 20
  cake          | "Cake"      | true          | :bakery      | 4         | 55
  cannon        | "Cannon"    | true          | :mill        | 7         | 5
}

// Everyone goes to their events in the order of this table, so no two can wait for each other
// forever. `minutes` is how long an event keeps them once it has happened.
pub table Event | title: Str  | place: Corner | minutes: Int {
  ban           | "Ban"       | :cross        | 30
  charter       | "Charter"   | :hall         | 15
  duel          | "Duel"      | :meadow       | 4
  writ          | "Writ"      | :palace       | 5
  wedding       | "Wedding"   | :church       | 6
  unveiling     | "Unveiling" | :cross        | 5
  feast         | "Feast"     | :hall         | 10
  salute        | "Salute"    | :battery      | 4
  arrest        | "Arrest"    | :inn          | 5
}

pub spec fn is_in_table_order(events: [Event]) -> Bool {
  every j in 0..events.size {
    every i in 0..j { Int(events[i]) < Int(events[j]) }
  }
}

pub fn Event.needs(self) -> List<Actor> {
  claim not result.is_empty()

  match self {
    :ban | :writ => [:messenger]
    :charter => [:mayor]
    :duel => [:captain, :poet]
    :wedding => [:captain, :bishop, :bride]
    :unveiling => [:mayor, :poet, :statue]
    :feast => [:mayor, :bride, :cake]
    :salute => [:captain, :cannon]
    :arrest => [:messenger, :poet]
  }
}

// The time of day at a beat, such as "10:05".
pub fn clock_time(beat: Int) -> Text {
  minutes = 9 * 60 + beat / beats_per_minute
  "{minutes / 60}:{(minutes % 60).zero_pad(2)}"
}

// The same with its seconds, such as "10:05:54".
pub fn exact_time(beat: Int) -> Text {
  "{clock_time(beat)}:{(beat % beats_per_minute * 60 / beats_per_minute).zero_pad(2)}"
}

expect [0, 659, noon].map(clock_time) == ["9:00", "10:05", "12:00"]
expect [1, 659, noon].map(exact_time) == ["9:00:06", "10:05:54", "12:00:00"]
