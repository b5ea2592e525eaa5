import ./cloth { Speed }
import ./mill { Mill }
import ./snags { find_snags }
import ./verdict { inspect }

fn solution(order: Order) -> (Speed, List<(Int, Int)>) {
  match order {
    :milk => (29, [(200, 240), (300, 415), (450, 80)])
    :watchet => (29, [(200, 220), (260, 415), (350, 50), (440, 415), (540, 50), (610, 250)])
    :plunket => (
      40,
      [
        (400, 400), (525, 430), (500, 150), (590, 345), (560, 205), (840, 430), (790, 30),
        (215, 150),
      ],
    )
    :azure => (
      31,
      [
        (115, 220), (520, 420), (365, 35), (545, 65), (560, 430), (595, 30), (600, 430), (680, 60),
        (725, 410),
      ],
    )
    :coventry => (
      35,
      [
        (100, 315), (200, 430), (245, 205), (310, 420), (305, 105), (570, 210), (470, 420),
        (640, 395), (640, 225), (690, 325),
      ],
    )
    :mazarine => (
      35,
      [
        (125, 330), (170, 430), (335, 410), (355, 30), (425, 430), (460, 40), (845, 30), (835, 200),
        (640, 190), (705, 100), (540, 120), (605, 435),
      ],
    )
    :perse => (
      26,
      [
        (275, 320), (300, 360), (480, 400), (320, 85), (535, 425), (475, 115), (580, 60),
        (625, 430), (625, 85), (820, 430), (750, 125), (585, 30), (325, 45), (155, 180),
      ],
    )
  }
}

test "every order can earn all three seals, and comes off the mill rinsed" {
  order = Order.all[each(0..Order.all.size)]
  (speed, rollers) = solution(order)
  var threading = order.house().unthreaded()
  threading.rethread(rollers.map(((x, y)) => Point(x, y)), true)
  expect rollers.size <= order.rollers
  expect find_snags(order.house(), threading.path()).is_empty()

  var mill = Mill(order.house(), threading.path(), speed)
  mill.run_to_end()
  expect order.terms().award(inspect(mill)) == 3
  expect mill.patches.all(patch => patch.all_dye().loose == 0)
}
