// The story of the patch that's being traced.
import ../inspection
import ../rules/cloth { patch_length }
import ../rules/house { fixed_points }
import ../rules/mill { Mill }
import ../rules/tracing { blue_added, source_of }
import ../rules/verdict { show, to_tenths }
import ../words

pub view TraceNotes(bolt: Mill) {
  <section id="tracing" class="panel" aria-label="Tracing">
    if not inspection.streaks.is_empty() {
      <div class="row">
        <button class="small" on.click={inspection.trace_previous_streak()}>
          "Previous streak"
        </button>
        <button class="small" on.click={inspection.trace_next_streak()}>"Next streak"</button>
      </div>
    }
    <div id="trace" aria-live="polite">
      if inspection.traced is some(patch) {
        <PatchStory bolt={bolt} index={patch}/>
      } else {
        <p class="muted">"Point at any part of the bolt to follow it back through the mill."</p>
      }
    </div>
  </section>
}

view PatchStory(bolt: Mill, index: Int) {
  shade = to_tenths(bolt.patches[index].ground.blue)
  paler = to_tenths(bolt.patches[0].ground.blue - bolt.patches[index].ground.blue)
  added = blue_added(bolt.patches[index])
  rollers = bolt.course.path.size - fixed_points

  <p>
    <b>"At {words.meters(index * patch_length)}, the shade is {show(shade)}."</b>
    if paler > 0 { " Weaker liquor left it {show(paler)} paler than the head." }
  </p>
  for place, stain in bolt.patches[index].stains key stain.drip {
    source = source_of(bolt, stain.drip)
    <p class="stain">
      "A drop fell from {words.span_name(source.from, rollers)}, "
      "landed {words.span_name(source.onto, rollers)}, and added {show(added[place])}."
    </p>
  }
}
