fn hook() -> Threading {
  var threading = Threading(Point(0, 100), [Point(300, 50), Point(400, 50)])
  threading.rethread([Point(200, 100), Point(200, 200), Point(100, 200)], false)
  threading
}

test "the cloth visits the rollers in the threaded order, and the finish once it's tied" {
  var threading = Threading(Point(0, 0), [Point(90, 0)])
  threading.apply(:insert(0, Point(30, 90)))
  threading.apply(:insert(0, Point(10, 50)))
  expect threading.path() == [Point(0, 0), Point(10, 50), Point(30, 90)]
  threading.apply(:tie)
  expect threading.path() == [Point(0, 0), Point(10, 50), Point(30, 90), Point(90, 0)]
}

test "hanging, moving or tying across the cloth is refused" {
  var threading = hook()
  expect threading.apply(:insert(3, Point(100, 20))) fails Crossing { .. }
  expect threading.apply(:move(2, Point(100, 20))) fails Crossing { .. }
  expect threading.apply(:tie) fails Crossing { .. }
  expect threading == hook()
}

test "a roller that holds the cloth clear of itself can't be taken down" {
  var threading = Threading(Point(50, 100), [])
  threading.rethread([Point(200, 100), Point(200, 200), Point(0, 120), Point(90, 20)], false)
  expect threading.apply(:remove(2)) fails Crossing { .. }
}

test "the cloth can't touch itself, double back or use a roller twice" {
  var threading = hook()
  at = each(Point(100, 100), Point(150, 200), Point(100, 200), Point(200, 100))
  expect threading.apply(:insert(3, at)) fails Crossing { .. }
}
