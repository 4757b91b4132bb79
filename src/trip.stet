// A whole game: each leg in turn, with a rest stop after it.
import random { Rng }
import ./cabin { Cabin }
import ./child { Move }
import ./leg { Leg }
import ./rest_stop { Account, settle }
import ./road { Route }
import ./sides { Pair, Side }

pub type Trip {
  pub readonly leg: Leg,
  pub readonly treats: Pair<Size> = Pair { left: 0, right: 0 },
  // The accounts, while the car is at a rest stop.
  pub readonly stop: Pair<Account>? = none,
  rng: Rng,
}
  // The car stops just when the leg is over, and the accounts there are the children's own.
  claim (@stop is not none) == @leg.is_over()
  claim if @stop is some(accounts) {
    every side: Side {
      accounts.of(side).territory == @leg.cabin.territory.of(side)
        and accounts.of(side).kept == @treats.of(side)
    }
  }

  // Only a tick can change anyone's treats.
  claim every method except [advance] { @treats == old @treats }

  // Only a tick or a new leg can change anyone's ground, territory or blame.
  claim every method except [advance, drive_on] { @has_standings_of(old self) }

// Whether the car is where it was, and nobody has gained or lost anything.
pub spec fn Trip.has_standings_of(self, before: Trip) -> Bool {
  @leg.tick == before.leg.tick
    and @leg.cabin.has_standings_of(before.leg.cabin)
    and @treats == before.treats
    and @stop == before.stop
}

pub fn Trip.new(seed: u64) -> Trip {
  claim result.leg.route is :orchard and result.leg.tick == 0 and result.leg.cabin == Cabin()
  claim result.treats == Pair { left: 0, right: 0 }

  var rng = random.new(seed)
  leg = Leg(Route.all[0], edit rng)
  Trip { leg, rng }
}

pub fn Trip.choose(edit self, side: Side, move: Move) {
  claim self == Trip { ..old self, leg: (old @leg).after_move(side, move) }

  @leg.choose(side, move)
}

// For claims, as `Child.after_move` is.
pub fn Trip.after_move(self, side: Side, move: Move) -> Trip {
  var next = copy self
  next.choose(side, move)
  next
}

pub fn Trip.advance(edit self) {
  require @stop is none

  claim @leg == (old @leg).after_tick()

  // Treats change only on arrival, and each child then gets what their own account says.
  claim if @stop is none { @treats == old @treats }
  claim if @stop is some(accounts) {
    every side: Side {
      accounts.of(side) == settle(@leg.cabin, side, @leg.tick, (old @treats).of(side))
        and @treats.of(side) == accounts.of(side).kept
    }
  }

  @leg.advance()
  if not @leg.is_over() { return }
  left = settle(@leg.cabin, :left, @leg.tick, @treats.left)
  right = settle(@leg.cabin, :right, @leg.tick, @treats.right)
  @treats = Pair { left: left.kept, right: right.kept }
  @stop = Pair { left, right }
}

// For claims, as `Child.after_move` is.
pub fn Trip.after_tick(self) -> Trip {
  var next = copy self
  next.advance()
  next
}

pub fn Trip.next_route(self) -> Route? { Route.all.get(Int(@leg.route) + 1) }

pub fn Trip.is_over(self) -> Bool { @stop is not none and @next_route() is none }

// Leaves a rest stop, with both children back in their own seats.
pub fn Trip.drive_on(edit self) {
  require @stop is not none and not @is_over()

  // Nothing but treats carries over to the next leg.
  claim Int(@leg.route) == Int(old @leg.route) + 1 and @leg.tick == 0 and @leg.cabin == Cabin()

  @leg = Leg(@next_route() else panic("the trip isn't over"), edit @rng)
  @stop = none
}

// The child with more treats, or none in a tie.
pub fn Trip.leader(self) -> Side? {
  claim every side: Side {
    (result == side) == (@treats.of(side) > @treats.of(side.other()))
  }

  if @treats.left == @treats.right { return none }
  if @treats.left > @treats.right { :left } else { :right }
}
