// The picture of the dye house. The backdrop has a canvas of its own, since it seldom changes.
import browser
import ../paint/backdrop { paint_backdrop }
import ../paint/pen { begin_picture, fit }
import ../paint/tubs { paint_liquids, paint_tub_backs }
import ../rules/geometry { house_width }
import ../rules/orders { Order }
import ../workshop

pub view DyeHouse() {
  <div class="dye-house">
    <canvas
      id="backdrop"
      aria-hidden="true"
      on.mount={await keep_backdrop_painted(element)}
    ></canvas>
    <canvas
      id="mill"
      role="img"
      aria-label="The dye house"
      on.mount={await animate(element)}
    ></canvas>
  </div>
}

fn keep_backdrop_painted(canvas: HTMLCanvasElement) {
  pen = canvas.get_context("2d") else return
  var painted: Order? = none
  loop {
    if fit(canvas) or painted != workshop.order { paint_backdrop(pen, workshop.house) }
    painted = workshop.order
    _ = await Window.next_frame()
  }
}

fn animate(canvas: HTMLCanvasElement) {
  pen = canvas.get_context("2d") else return
  loop {
    now = await Window.next_frame()
    _ = fit(canvas)
    begin_picture(pen, house_width)
    paint_tub_backs(pen, workshop.house)
    paint_liquids(
      pen,
      workshop.house,
      workshop.house.vats.map(vat => vat.fresh_liquor()),
      now / 1000.0,
    )
  }
}
