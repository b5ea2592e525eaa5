// The timings under the dye house, of each dip and airing.
import ../inspection
import ../rules/cloth { Speed, travel_time }
import ../rules/course { Course, Stretch }
import ../rules/mill { Entry }
import ../rules/verdict { show, to_tenths }
import ../words
import ../workshop

pub view Journey() {
  if inspection.bolt is some(bolt) and inspection.traced is some(patch) {
    <Timings course={bolt.mill.course} speed={bolt.mill.speed} diary={bolt.mill.diaries[patch]}/>
  } else {
    <Timings course={workshop.course} speed={workshop.speed} diary={[]}/>
  }
}

// A traced patch's diary says what each stretch did to it. Otherwise the stretch's length is given.
fn detail(stretch: Stretch, written: Entry?) -> Text {
  entry = written else return words.meters(stretch.length())
  if entry.vat_strength is some(strength) { return "strength {show(to_tenths(strength))}" }
  "blue {show(to_tenths(entry.dye.blue))}"
}

view Timings(course: Course, speed: Speed, diary: [Entry]) {
  <ol id="journey" aria-label="Dips and airings">
    if course.dip_count() == 0 {
      <li class="nothing">"The cloth doesn’t go into a vat yet."</li>
    } else {
      for index in course.telling_stretches() {
        stretch = course.stretches[index]
        <li
          class.dip={stretch.medium is :vat(_)}
          class.rinse={stretch.medium == :rinse}
          style.flex-grow={stretch.length()}
        >
          <b>
            "{words.medium_name(stretch.medium)} {words.seconds(travel_time(stretch.length(), speed))}"
          </b>
          <small>{detail(stretch, diary.get(index))}</small>
        </li>
      }
    }
  </ol>
}
