// What a player can count on, whatever their sibling, the road and the parent do.
import ./cabin { Cabin }
import ./child { Move }
import ./leg { Leg }
import ./parent { Gaze }
import ./past { PastTick }
import ./rest_stop { settle }
import ./rival { Rival }
import ./road { Stretch }
import ./sides { Pair, Side }
import ./trip { Trip }

spec fn is_innocent(cabin: Cabin, side: Side) -> Bool {
  cabin.blame.of(side) == 0 and not cabin.children.of(side).is_shoving()
}

// A child starts each leg innocent, and only their own lean can end that. Until it does, they lose
// no treats.
pub proof fn only_a_lean_gets_you_into_trouble(trip: Trip, side: Side, mover: Side, move: Move) {
  require is_innocent(trip.leg.cabin, side)

  claim is_innocent(Cabin(), side)
  claim if (mover, move) != (side, :lean) {
    is_innocent(trip.after_move(mover, move).leg.cabin, side)
  }

  claim if trip.after_tick() returns next {
    is_innocent(next.leg.cabin, side) and next.treats.of(side) >= trip.treats.of(side)
  }
}

// The title screen promises this of the bends that have two arrows or more, and of braking.
pub proof fn a_good_bend_excuses_a_lean(cabin: Cabin, side: Side, stretch: Stretch, gaze: Gaze) {
  require cabin.children.of(side).stance is :leaning
  require stretch is :braking or (stretch is :bend(turn, :sharp | :hairpin) and turn == side)

  claim if cabin.after(stretch, gaze) returns next { next.blame.of(side) == cabin.blame.of(side) }
}

// No tick blames a child for more steps than they are from their own seat.
pub proof fn blame_needs_a_trespass(cabin: Cabin, side: Side, stretch: Stretch, gaze: Gaze) {
  claim if cabin.after(stretch, gaze) returns next {
    next.blame.of(side) - cabin.blame.of(side) <= next.seat.reach.of(side)
  }
}

pub proof fn a_brace_holds(cabin: Cabin, side: Side, stretch: Stretch, gaze: Gaze) {
  require cabin.children.of(side).stance is :bracing

  claim if cabin.after(stretch, gaze) returns next {
    next.seat.reach.of(side) == cabin.seat.reach.of(side)
  }
}

// A rest stop pays for no more seat than there is, and holding more of it never pays less.
pub proof fn the_seat_is_paid_for_once(leg: Leg, side: Side, treats: Pair<Size>) {
  require leg.tick > 0

  claim if settle(leg.cabin, side, leg.tick, treats.of(side)) returns own {
    if settle(leg.cabin, side.other(), leg.tick, treats.of(side.other())) returns sibling {
      // There are 16 strips, and both children's halves may be rounded up.
      own.earned + sibling.earned <= 17
        and own.bonus + sibling.bonus <= 2
        and (own.territory < sibling.territory or own.earned >= sibling.earned)
    }
  }
}

// A blamed tick's figures explain it: the parent was looking, and the blame is the steps moved
// beyond the car's.
pub proof fn the_figures_explain_the_blame(cabin: Cabin, side: Side, stretch: Stretch, gaze: Gaze) {
  claim if cabin.after(stretch, gaze) returns next {
    if PastTick(cabin, stretch, gaze, next) returns driven {
      own = driven.figures.of(side)
      own.blame == 0 or (driven.gaze is :mirror and own.blame == own.moved - own.car)
    }
  }
}

spec fn differ_only_in_territory(a: Cabin, b: Cabin) -> Bool {
  identical(a, Cabin { ..b, territory: a.territory })
}

// Whatever has been counted, the children go to the same places, with the same puff and blame.
pub proof fn territory_moves_nobody(a: Cabin, b: Cabin, stretch: Stretch, gaze: Gaze) {
  require differ_only_in_territory(a, b)

  claim if a.after(stretch, gaze) returns next_a {
    if b.after(stretch, gaze) returns next_b { differ_only_in_territory(next_a, next_b) }
  }
}

pub proof fn the_computer_ignores_territory(rival: Rival, a: Leg, b: Leg) {
  require differ_only_in_territory(a.cabin, b.cabin)
  require a.road == b.road and a.tick == b.tick and a.gaze() == b.gaze()

  claim identical(rival.after_play(a), rival.after_play(b))
}
