// How the page puts things into words.
import ./rules/cloth { Medium }
import ./rules/day { Customer, Deed, Refusal, Score }
import ./rules/dye { Liquor }
import ./rules/editor { Editor }
import ./rules/house { vat_letter }
import ./rules/snags { Snag }
import ./rules/verdict { show, to_tenths }

pub fn meters(centimeters: Int) -> Text {
  "{centimeters / 100}.{(centimeters % 100).zero_pad(2)} m"
}

pub fn seconds(milliseconds: Int) -> Text {
  tenths = (milliseconds + 50) / 100
  "{tenths / 10}.{tenths % 10} s"
}

pub fn clock(whole_seconds: Int) -> Text {
  "{whole_seconds / 60}:{(whole_seconds % 60).zero_pad(2)}"
}

pub fn strength(liquor: Liquor) -> Text { show(to_tenths(liquor.strength())) }

pub table customer_name(customer: Customer) -> Str {
  :first  => "Goody Marsh"
  :second => "Brother Odo"
  :third  => "Nan Tucker"
  :fourth => "Wat Carter"
}

pub fn score(day: Score) -> Text {
  "{day.served} served, {day.seals.with_noun("seal", "seals")}"
}

pub fn measure_refused(refusal: Refusal, vat: Size) -> Text {
  match refusal {
    :past_fresh => "Refused: a measure would make vat {vat_letter(vat)} stronger than fresh. "
      + "It stays in the sack."
    :sack_is_empty => "Refused: the sack is empty."
    :day_is_over => "Refused: the day is over."
  }
}

pub fn measure_taken_back(from: Size?) -> Text {
  vat = from else return "Refused: no measure can be taken back."
  "Took back a measure from vat {vat_letter(vat)}."
}

pub fn bolt_not_counted(last: Deed) -> Text {
  did = match last {
    :dyed => "dyed a bolt"
    :fed => "fed a vat"
    :took_back => "took back a measure"
    :restarted => "started this day again"
  }

  "That bolt wasn’t counted, because another tab {did} during the run. It cost no dye and no cloth."
}

pub fn medium_name(medium: Medium) -> Text {
  match medium {
    :vat(index) => "Vat {vat_letter(index)}"
    :air => "Air"
    :rinse => "Rinse"
  }
}

fn point_name(index: Int, rollers: Int) -> Text {
  if index == 0 { return "the feed reel" }
  if index <= rollers { "roller {index}" } else { "the rinse" }
}

pub fn span_name(span: Int, rollers: Int) -> Text {
  if span > rollers { return "at the rinse" }
  if 0 < span < rollers { return "between rollers {span} and {span + 1}" }
  "between {point_name(span, rollers)} and {point_name(span + 1, rollers)}"
}

// What's wrong with the threading, or with the last thing that was tried.
pub fn complaint(editor: Editor, snags: [Snag]) -> Text? {
  match editor.refusal {
    some(:crossing(_)) => return "Refused: the cloth would cross itself."
    some(:out_of_rollers) =>
      return "All {editor.stock} rollers are in use. Move one, or take one down."
    none => {}
  }

  snag = try snags.first()
  place = span_name(snag.span, editor.threading.rollers.size)
  match snag.on {
    :woodwork(_) => "The cloth scrapes on the woodwork {place}."
    :roller(_) => "The cloth {place} rubs on another roller."
  }
}

pub fn next_step(editor: Editor) -> Text {
  threading = editor.threading
  if threading.is_tied {
    return "Drag a roller to move it, or pull on the cloth to add one."
  }

  if threading.rollers.is_empty() {
    return "Press on the wall to hang a roller. The cloth follows in that order."
  }

  "Lead the cloth down into a vat and up through the air, then tie on at the rinse."
}
