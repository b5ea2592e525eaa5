// The strip under the dye house, which times each dip and airing.
import ../rules/cloth { Speed, travel_time }
import ../rules/course { Course }
import ../words

pub view Journey(course: Course, speed: Speed) {
  <ol id="journey" aria-label="Dips and airings">
    if course.dip_count() == 0 {
      <li class="nothing">"The cloth doesn’t go into a vat yet."</li>
    } else {
      for index in course.telling_stretches() {
        stretch = course.stretches[index]
        <li
          class.dip={stretch.medium is :vat(_)}
          class.rinse={stretch.medium == :rinse}
          style.flex-grow={stretch.length()}
        >
          <b>
            "{words.medium_name(stretch.medium)} {words.seconds(travel_time(stretch.length(), speed))}"
          </b>
          <small>{words.meters(stretch.length())}</small>
        </li>
      }
    }
  </ol>
}
