// Drives to the next stop. The left child leans whenever the parent is watching the road.
fn Trip.sneak_to_stop(edit self) {
  while @stop is none {
    @choose(:left, if @leg.gaze() is :road { :lean } else { :sit })
    @advance()
  }
}

test "a trip has three legs, and treats carry over but nothing else does" {
  var trip = Trip(7)
  for route in Route.all {
    expect trip.leg.route == route and trip.leg.cabin == Cabin() and not trip.is_over()
    brought = trip.treats.left
    trip.sneak_to_stop()
    expect trip.stop?.left.brought == brought and trip.treats.left > brought
    if route is not :pass { trip.drive_on() }
  }

  expect trip.is_over() and trip.leader() == :left
}

test "nobody leads before the first stop" { expect Trip(7).leader() is none }

test "equal treats are a tie, and one more wins" {
  for (left, right, leader) in [(9, 9, none), (10, 9, some(Side.left)), (9, 10, some(Side.right))] {
    expect Trip { ..Trip(7), treats: Pair { left, right } }.leader() == leader
  }
}

test "territory is the count of the strips that were held in every tick" (
  seed: u64,
  moves: [(Side, Move)],
) {
  var trip = Trip(seed), counted = Pair { left: 0, right: 0 }
  while trip.stop is none {
    if moves.get(trip.leg.tick / 15) is some((side, move)) { trip.choose(side, move) }
    trip.advance()
    for side in Side.all {
      for strip in 0..16 {
        if trip.leg.cabin.seat.holds(side, strip) { counted.of(side) += 1 }
      }
    }
  }

  expect trip.stop?.left.territory == counted.left and trip.stop?.right.territory == counted.right
}
