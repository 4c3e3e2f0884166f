// The book's own words.
import ./book { Claim, Fault }
import ./editions { Edition }
import ./story { Event }

pub table subject(event: Event) -> Str {
  :unveiling => "Statue"
  :feast     => "Cake"
  :arrest    => "Poet"
  else       => event.title
}

pub table participle(event: Event) -> Str {
  :ban       => "cried"
  :charter   => "signed"
  :duel      => "fought"
  :writ      => "served"
  :wedding   => "held"
  :unveiling => "unveiled"
  :feast     => "cut"
  :salute    => "fired"
  :arrest    => "arrested"
}

pub fn sentence(statement: Claim) -> Text {
  match statement {
    :before(first, second) => "The {clause(first)} before the {clause(second)}."
    :absent(event) => "The {subject(event)} was never {participle(event)}."
  }
}

fn clause(event: Event) -> Text { "{subject(event)} was {participle(event)}" }

// What the errata slip says about a claim.
pub fn correction(statement: Claim, fault: Fault) -> Text {
  verb = participle(statement.events()[0])
  match fault {
    :reversed => "For “{verb} before” read “{verb} after”."
    :tied => "For “{verb} before” read “{verb} just as”."
    :missing(event) => "Delete. The {subject(event)} had not been {participle(event)} by noon."
    :happened(event) => "For “never {participle(event)}” read “duly {participle(event)}”."
  }
}

pub fn score(meddles: Int, par: Int) -> Text { "{meddles.with_noun("meddle", "meddles")}, par {par}" }

// The later editions have so many claims that there's no room for an opening paragraph.
pub table opening(edition: Edition) -> Str? {
  :notes => "Every child knows that Nether Tarrying won its freedom one morning in June, a few minutes ahead of the Duke’s orders to the contrary. The sources admit of no doubt."
  :draft => "Love, too, was abroad that morning. The Duke had forbidden his Captain to marry, and only the Bishop’s well-known briskness saved the day."
  else   => none
}

// What the historian has penciled under her claims, which is how the game teaches its moves.
pub table marginal_note(edition: Edition) -> Str {
  :notes   => "I have cycled back to 1687 to check, and it’s wrong: the Messenger gets there first. The book is at the printer’s, so the morning will have to change. Ride onto the bridge ahead of him, and press Block."
  :draft   => "They’re all waiting on the Bishop. Click him to follow him, and Ring whenever he slackens."
  :proofs  => "That Statue will take all morning. Ride up to it, press Tow, and lead it to the Market Cross."
  :first   => "The Captain can’t fire the Salute until he’s married. And where has the Cannon got to?"
  :revised => "The Arrest needs the Messenger, and the page goes to press at noon. He only has to be late."
}

pub const relief = "That’s more like it. If I change nothing, the book will be right at noon."

expect sentence(:before(:feast, :salute)) == "The Cake was cut before the Salute was fired."
expect sentence(:absent(:arrest)) == "The Poet was never arrested."

expect correction(:before(:duel, :ban), :missing(:ban))
  == "Delete. The Ban had not been cried by noon."

expect correction(:absent(:arrest), :happened(:arrest))
  == "For “never arrested” read “duly arrested”."
