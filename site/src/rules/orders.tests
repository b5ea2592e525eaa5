import ./ledger { Plan }
import ./samples { finished, path_through, solution }
import ./snags { find_snags }
import ./verdict { Findings, inspect }

test "every order can earn all three seals, and comes off the mill rinsed" {
  order = Order.all[each(0..Order.all.size)]
  Plan { rollers, speed, .. } = solution(order)
  expect rollers.size <= order.rollers
  expect find_snags(order.house(), path_through(order.house(), rollers)).is_empty()

  mill = finished(order.house(), rollers, speed)
  expect order.terms().award(inspect(mill)) == 3
  expect mill.patches.all(patch => patch.all_dye().loose == 0)
}

test "a threading with no overhang loses no more dye than its regular drips take" {
  (order, shade, fade, seconds) =
    each((Order.plunket, 440, 26, 183), (Order.mazarine, 757, 56, 222), (Order.perse, 939, 78, 328))
  Plan { rollers, speed, .. } = solution(order)
  mill = finished(order.house(), rollers, speed)
  expect inspect(mill) == Findings { shade, fade, streaks: 0, seconds }
}
