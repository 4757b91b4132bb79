fn seat_at(left: Reach, right: Reach) -> Seat {
  var seat = Seat()
  seat.shift(Pair { left: Push { steps: left }, right: Push { steps: right } })
  seat
}

fn Seat.after(self, left: Push, right: Push) -> (Int, Int) {
  var seat = copy self
  seat.shift(Pair { left, right })
  (seat.reach.left, seat.reach.right)
}

test "children who don't touch move freely, as far as the ends of the seat" {
  expect seat_at(100, 100).after(Push { steps: 30 }, Push { steps: -9 }) == (130, 91)
  expect seat_at(2390, 5).after(Push { steps: 30 }, Push { steps: -9 }) == (2400, 0)
}

test "the border moves by half the difference between the pushes" {
  expect seat_at(1200, 1200).after(Push { steps: 30 }, Push { steps: 10 }) == (1210, 1190)
  expect seat_at(1200, 1200).after(Push { steps: 30 }, Push { steps: 30 }) == (1200, 1200)
}

test "an odd step goes to neither child" {
  expect seat_at(1200, 1199).after(Push { steps: 5 }, Push { steps: 5 }) == (1200, 1199)
}

test "an anchored child stops a push" {
  anchor = Push { steps: 0, is_anchored: true }
  expect seat_at(1200, 1190).after(Push { steps: 30 }, anchor) == (1210, 1190)
  expect seat_at(1190, 1200).after(anchor, Push { steps: 30 }) == (1190, 1210)
}

test "the strip that the border runs through is nobody's" {
  seat = seat_at(449, 1951)
  expect seat.holds(:left, 1) and seat.holds(:right, 3)
  expect not seat.holds(each(Side.all), 2)
  expect seat.strips_held(:left) == 2 and seat.strips_held(:right) == 13
}
