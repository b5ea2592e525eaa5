import ./mill { Mill }
import ./samples { solution }
import ./snags { find_snags }
import ./verdict { inspect }

test "every order can earn all three seals, and comes off the mill rinsed" {
  order = Order.all[each(0..Order.all.size)]
  (speed, rollers) = solution(order)
  var threading = order.house().unthreaded()
  threading.rethread(rollers.map(((x, y)) => Point(x, y)), true)
  expect rollers.size <= order.rollers
  expect find_snags(order.house(), threading.path()).is_empty()

  var mill = Mill(order.house(), threading.path(), speed)
  mill.run_to_end()
  expect order.terms().award(inspect(mill)) == 3
  expect mill.patches.all(patch => patch.all_dye().loose == 0)
}
