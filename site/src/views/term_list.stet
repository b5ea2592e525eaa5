// What's asked for, each beside what the bolt on the table measured.
import ../rules/verdict { Findings, Seal, Terms, shade_tolerance, show }
import ../words

pub view TermList(terms: Terms, findings: Findings?, is_compact: Bool = false) {
  <ul id="terms" class.compact={is_compact}>
    <li>
      "Shade {show(terms.shade)}, within {show(shade_tolerance)} "
      if findings is some(found) {
        <Mark figure={show(found.shade)} is_met={terms.compare(found) == :exact}/>
      }
    </li>
    for seal in Seal.all {
      <li class="for-seal">
        "{demand(terms, seal)} "
        if findings is some(found) {
          <Mark figure={measurement(found, seal)} is_met={terms.is_met(seal, found)}/>
        }
      </li>
    }
  </ul>
}

fn demand(terms: Terms, seal: Seal) -> Text {
  match seal {
    :level => "Fades by {show(terms.fade)} at most"
    :clean => "No streaks"
    :prompt => "Wound within {words.clock(terms.seconds)}"
  }
}

fn measurement(findings: Findings, seal: Seal) -> Text {
  match seal {
    :level => show(findings.fade)
    :clean => "{findings.streaks}"
    :prompt => words.clock(findings.seconds)
  }
}

view Mark(figure: Str, is_met: Bool) {
  <b class.met={is_met}>
    "{figure} " if is_met { "✓" } else { "✗" }
  </b>
}
