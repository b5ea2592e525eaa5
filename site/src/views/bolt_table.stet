import browser
import ../inspection
import ../paint/bolt { paint_bare_table, paint_bolt, paint_table }
import ../paint/pen { Pen, fit }
import ../workshop

// The table is painted only when what's on it has changed.
var is_stale = true

task notice_changes {
  restart on workshop.order, inspection.unrolled

  @is_stale = true
}

pub view BoltTable() {
  <canvas
    id="table"
    role="img"
    aria-label="The bolt, beside the swatch"
    on.mount={await keep_painted(element)}
  ></canvas>
}

fn keep_painted(canvas: HTMLCanvasElement) {
  pen = canvas.get_context("2d") else return
  loop {
    if fit(canvas) or @is_stale { paint(pen) }
    @is_stale = false
    _ = await Window.next_frame()
  }
}

fn paint(pen: Pen) {
  paint_table(pen, workshop.order.shade)
  if inspection.bolt is some(bolt) {
    paint_bolt(pen, bolt.patches, inspection.unrolled)
  } else {
    paint_bare_table(pen)
  }
}
