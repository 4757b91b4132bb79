// The proof that neither seat is the better one: if the children swap places and the road is
// reflected, they do exactly as well as before. Nor does the computer know more than a player.
import ./cabin { Cabin }
import ./child { Move }
import ./leg { Leg }
import ./parent { Gaze }
import ./rival { Rival }
import ./road { Stretch }
import ./sides { Side }
import ./trip { Trip }

spec fn are_swapped(a: Cabin, b: Cabin) -> Bool { is_in_place_of(a, b) and is_in_place_of(b, a) }

// Whether the left child of one cabin is just like the right child of the other.
spec fn is_in_place_of(a: Cabin, b: Cabin) -> Bool {
  a.seat.reach.left == b.seat.reach.right
    and identical(a.children.left, b.children.right)
    and a.territory.left == b.territory.right
    and a.blame.left == b.blame.right
}

spec fn reflected(stretch: Stretch) -> Stretch {
  if stretch is :bend(turn, sharpness) { :bend(turn.other(), sharpness) } else { stretch }
}

pub proof fn a_tick_favors_neither_side(a: Cabin, b: Cabin, stretch: Stretch, gaze: Gaze) {
  require are_swapped(a, b)

  claim if a.after(stretch, gaze) returns next_a {
    if b.after(reflected(stretch), gaze) returns next_b { are_swapped(next_a, next_b) }
  }
}

pub proof fn the_start_favors_neither_side() { claim are_swapped(Cabin(), Cabin()) }

// A road is balanced only as a whole, so the car has to drive every tick of it.
pub proof fn the_whole_road_is_driven(leg: Leg) {
  claim leg.is_over() == (leg.tick == leg.road.stretches.size)
  claim if not leg.is_over() { leg.ahead(0) == leg.road.stretches[leg.tick] }
}

// The same trip as seen in a mirror: the children have swapped places and treats, and each bend of
// this leg turns the other way.
spec fn are_mirror_images(a: Trip, b: Trip) -> Bool {
  (road_a, road_b) = (a.leg.road.stretches, b.leg.road.stretches)
  are_swapped(a.leg.cabin, b.leg.cabin)
    and a.treats.left == b.treats.right
    and a.treats.right == b.treats.left
    and a.leg.tick == b.leg.tick
    and a.leg.has_glances_of(b.leg)
    and road_a.size == road_b.size
    and every tick in 0..road_a.size { road_b[tick] == reflected(road_a[tick]) }
}

// Mirror images stay so through each move and each tick, including the reckoning at the rest stop.
pub proof fn a_trip_favors_neither_side(a: Trip, b: Trip, side: Side, move: Move) {
  require are_mirror_images(a, b)

  claim are_mirror_images(a.after_move(side, move), b.after_move(side.other(), move))
  claim if a.after_tick() returns next_a {
    if b.after_tick() returns next_b { are_mirror_images(next_a, next_b) }
  }

  claim (a.leader() == side) == (b.leader() == side.other())

  // Without this step, the proof takes a much longer search.
  a_tick_favors_neither_side(a.leg.cabin, b.leg.cabin, a.leg.ahead(0), a.leg.gaze())
}

// It makes no difference whose key the terminal reports first.
pub proof fn neither_side_moves_first(trip: Trip, left: Move, right: Move) {
  claim trip.after_move(:left, left).after_move(:right, right)
    == trip.after_move(:right, right).after_move(:left, left)
}

// Two legs that a player can't tell apart. The parent's later glances may differ in any way, and so
// may the road beyond the four seconds that the windshield shows.
spec fn look_alike(a: Leg, b: Leg) -> Bool {
  a.route == b.route
    and a.tick == b.tick
    and a.cabin == b.cabin
    and a.gaze() == b.gaze()
    and every ticks in 0..=80 { a.ahead(ticks) == b.ahead(ticks) }
}

// It makes the same move in both, and remembers nothing that would tell them apart later.
pub proof fn the_computer_sees_nothing_coming(rival: Rival, a: Leg, b: Leg) {
  require look_alike(a, b)

  claim identical(rival.after_play(a), rival.after_play(b))
}
