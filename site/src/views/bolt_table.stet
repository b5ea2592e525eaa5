// The table that the bolt is unrolled on. It acts as a slider, which picks the patch to trace.
import browser
import ../inspection
import ../paint/bolt { paint_bare_table, paint_bolt, paint_glass, paint_table, patch_under }
import ../paint/pen { Pen, fit }
import ../rules/cloth { patch_count, patch_length }
import ../words

const patches_per_key = 20

// The table is painted only when what's on it has changed.
var is_stale = true

task notice_changes {
  restart on inspection.terms, inspection.bolt, inspection.unrolled, inspection.traced

  @is_stale = true
}

pub view BoltTable() {
  patch = inspection.traced else 0

  <canvas
    id="table"
    class="keep-still-no-anchor"
    role="slider"
    tabindex="0"
    aria-label="Place on the bolt"
    aria-disabled={inspection.bolt is none}
    aria-valuemax={patch_count - 1}
    aria-valuenow={patch}
    aria-valuetext={words.meters(patch * patch_length)}
    on.mount={await keep_painted(element)}
    on.pointerdown={inspection.pin(inspection.patch_meant(patch_under(event.x / event.width)))}
    on.pointermove={move(event)}
    on.pointerleave={inspection.hover(none)}
    on.keydown.left.prevent={inspection.pin(patch - patches_per_key)}
    on.keydown.right.prevent={inspection.pin(patch + patches_per_key)}
    on.keydown.down.prevent={inspection.pin(patch - 1)}
    on.keydown.up.prevent={inspection.pin(patch + 1)}
  ></canvas>
}

fn move(event: PointerEvent) {
  patch = inspection.patch_meant(patch_under(event.x / event.width))
  if event.touch or event.pressure > 0.0 { inspection.pin(patch) } else { inspection.hover(patch) }
}

fn keep_painted(canvas: HTMLCanvasElement) {
  pen = canvas.get_context("2d") else return
  loop {
    if fit(canvas) or @is_stale { paint(pen) }
    @is_stale = false
    _ = await Window.next_frame()
  }
}

fn paint(pen: Pen) {
  paint_table(pen, inspection.terms.shade)
  if inspection.bolt is some(bolt) {
    paint_bolt(pen, bolt.mill.patches, inspection.unrolled)
    if inspection.traced is some(patch) { paint_glass(pen, patch) }
  } else {
    paint_bare_table(pen)
  }
}
