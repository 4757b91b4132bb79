const left_bend = Stretch.bend(:left, :sharp)

fn Cabin.ride(edit self, stretch: Stretch, ticks: Size) {
  for _ in 0..ticks { self = @after(stretch) }
}

// Both children are sitting, and they touch in the center of the seat.
fn crowded() -> Cabin {
  var cabin = Cabin()
  cabin.seat.shift(Pair { left: Push { steps: 1200 }, right: Push { steps: 1200 } })
  cabin
}

test "a lean into an empty seat wins a strip every five ticks of a sharp bend" {
  var cabin = Cabin()
  cabin.choose(:left, :lean)
  cabin.ride(left_bend, 10)
  expect cabin.seat.reach == Pair { left: 300, right: 0 }
  expect cabin.territory == Pair { left: 7, right: 0 }
}

test "a lean pushes back a sibling who sits, but not one who braces" {
  for (move, reach) in [(Move.sit, 1400), (Move.brace, 1200)] {
    var cabin = crowded()
    cabin.choose(:left, :lean)
    cabin.choose(:right, move)
    cabin.ride(left_bend, 10)
    expect cabin.seat.reach.left == reach
  }
}

test "children who sit on a straight settle back toward their own seats" {
  var cabin = crowded()
  cabin.ride(:straight, 50)
  expect cabin.seat.reach == Pair { left: 1050, right: 1050 }
}
