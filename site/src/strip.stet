// The test strip, which shows how the head of the day's next bolt would come out.
import ./rules/dye { Dye }
import ./rules/tracing { head_of }
import ./winding
import ./workshop

pub var dipped: Dye? = none

pub live can_dip = workshop.is_at_day and winding.can_start and not winding.is_running

pub fn dip() {
  if not @can_dip or workshop.editor.is_dragging() { return }
  @dipped = head_of(workshop.next_mill())
}

task throw_away {
  restart on workshop.path, workshop.speed, workshop.liquors, workshop.is_at_day

  @dipped = none
}
