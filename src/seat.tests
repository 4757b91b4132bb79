import ./seating { seat_at }

fn Seat.after(self, left: Push, right: Push) -> (Int, Int) {
  var seat = copy self
  seat.shift(Pair { left, right })
  (seat.reach.left, seat.reach.right)
}

test "children who don't touch move freely, as far as the ends of the seat" {
  expect seat_at(100, 100).after(Push { steps: 30 }, Push { steps: -9 }) == (130, 91)
  expect seat_at(2390, 5).after(Push { steps: 30 }, Push { steps: -9 }) == (2400, 0)
}

test "the border moves by half the difference between the pushes" {
  expect seat_at(1200, 1200).after(Push { steps: 30 }, Push { steps: 10 }) == (1210, 1190)
  expect seat_at(1200, 1200).after(Push { steps: 30 }, Push { steps: 30 }) == (1200, 1200)
}

test "an odd step goes to neither child" {
  expect seat_at(1200, 1199).after(Push { steps: 5 }, Push { steps: 5 }) == (1200, 1199)
}

test "an anchored child stops a push" {
  anchor = Push { steps: 0, is_anchored: true }
  expect seat_at(1200, 1190).after(Push { steps: 30 }, anchor) == (1210, 1190)
  expect seat_at(1190, 1200).after(anchor, Push { steps: 30 }) == (1190, 1210)
}

fn Seat.counts(self) -> (Int, Int) { (@strips_held(:left), @strips_held(:right)) }

test "75 steps of a strip are enough to hold it, and 74 aren't" {
  expect seat_at(74, 75).counts() == (0, 1) and seat_at(75, 74).counts() == (1, 0)
  expect seat_at(2324, 0).counts() == (15, 0) and seat_at(0, 2325).counts() == (0, 16)
}

test "the strip that the border runs through goes to the child who has more of it" {
  seat = seat_at(each(376, 449), 1951)
  expect seat.holds(:left, 2) and not seat.holds(:right, 2) and seat.holds(:right, 3)
  expect seat.counts() == (3, 13)
  expect seat_at(376, 2024).counts() == (3, 13) and seat_at(374, 2026).counts() == (2, 14)
}

test "a strip that's split evenly is nobody's, until one child gives a step" {
  strip = each(0..16)
  (left, right) = (150 * strip + 75, 2325 - 150 * strip)
  seat = seat_at(left, right)
  expect not seat.holds(:left, strip) and not seat.holds(:right, strip)
  expect seat.counts() == (strip, 15 - strip)
  expect seat_at(left, right - 1).counts() == (strip + 1, 15 - strip)
  expect seat_at(left - 1, right).counts() == (strip, 16 - strip)
}
