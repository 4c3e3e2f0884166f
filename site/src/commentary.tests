import ./editions { editions }
import ./story { noon }
import ./walkthroughs { watch }

test "a demonstration's caption tells each meddle as it's made, for three minutes or more" {
  edition = each(editions)
  var captions = List<Text>()
  watch(edition, noon, trip => captions.push(commentary(trip)))

  for i, cue in edition.par_morning().filter(it => it.order.is_meddle()) {
    deed = match cue.order {
      :block => "blocks the street."
      :ring => "rings at the "
      else => "tows the "
    }

    lead = "{clock_time(cue.beat)}. Meddle {i + 1} of {edition.par()}: she {deed}"
    expect captions[cue.beat + 1..=cue.beat + 30].all(caption => caption.starts_with(lead))
  }

  expect not captions.any(caption => caption.contains("You") or caption.contains("Click"))
}
