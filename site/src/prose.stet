// The book's own words.
import ./book { Claim, Fault }
import ./editions { Edition }
import ./story { Event }

pub table subject(event: Event) -> Str {
  :unveiling => "Statue"
  :feast     => "Cake"
  :arrest    => "Poet"
  else       => event.title
}

pub table participle(event: Event) -> Str {
  :ban       => "cried"
  :charter   => "signed"
  :duel      => "fought"
  :writ      => "served"
  :wedding   => "held"
  :unveiling => "unveiled"
  :feast     => "cut"
  :salute    => "fired"
  :arrest    => "arrested"
}

pub fn sentence(statement: Claim) -> Text {
  match statement {
    :before(first, second) => "The {clause(first)} before the {clause(second)}."
    :absent(event) => "The {subject(event)} was never {participle(event)}."
  }
}

fn clause(event: Event) -> Text { "{subject(event)} was {participle(event)}" }

// What the errata slip says about a claim.
pub fn correction(statement: Claim, fault: Fault) -> Text {
  verb = participle(statement.events()[0])
  match fault {
    :reversed => "For “{verb} before” read “{verb} after”."
    :tied => "For “{verb} before” read “{verb} just as”."
    :missing(event) => "Delete. The {subject(event)} had not been {participle(event)} by noon."
    :happened(event) => "For “never {participle(event)}” read “duly {participle(event)}”."
  }
}

pub fn citation(edition: Edition) -> Text {
  if edition.page() is some(page) { "Page {page}" } else { edition.title() }
}

pub fn in_a_sentence(edition: Edition) -> Text {
  if edition is :reprint(_) { edition.title() } else { "the {edition.title()}" }
}

pub fn score(meddles: Int, par: Int) -> Text {
  "{meddles.with_noun("meddle", "meddles")}, par {par}"
}

// The later editions have so many claims that there's no room for an opening paragraph.
pub table opening(edition: Edition) -> Str? {
  :notes => "Every child knows that Nether Tarrying won its freedom one morning in June, a few minutes ahead of the Duke’s orders to the contrary. The sources admit of no doubt."
  :draft => "Love, too, was abroad that morning. The Duke had forbidden his Captain to marry, and only the Bishop’s well-known briskness saved the day."
  else   => none
}

expect sentence(:before(:feast, :salute)) == "The Cake was cut before the Salute was fired."
expect sentence(:absent(:arrest)) == "The Poet was never arrested."

expect correction(:before(:duel, :ban), :missing(:ban))
  == "Delete. The Ban had not been cried by noon."

expect correction(:absent(:arrest), :happened(:arrest))
  == "For “never arrested” read “duly arrested”."
