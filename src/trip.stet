// A whole game: each leg in turn, with a rest stop after it.
import random { Rng }
import ./child { Move }
import ./leg { Leg }
import ./rest_stop { Account, settle }
import ./road { Route }
import ./sides { Pair, Side }

pub type Trip {
  pub readonly leg: Leg,
  pub readonly treats: Pair<Size> = Pair { left: 0, right: 0 },
  // The accounts, while the car is at a rest stop.
  pub readonly stop: Pair<Account>? = none,
  rng: Rng,
}
  // Only a tick can change anyone's treats.
  claim every method except [advance] { @treats == old @treats }

  // Only a tick or a new leg can change anyone's ground, territory or blame.
  claim every method except [advance, drive_on] { @has_standings_of(old self) }

// Whether the car is where it was, and nobody has gained or lost anything.
pub spec fn Trip.has_standings_of(self, before: Trip) -> Bool {
  @leg.tick == before.leg.tick
    and @leg.cabin.has_standings_of(before.leg.cabin)
    and @treats == before.treats
    and @stop == before.stop
}

pub fn Trip.new(seed: u64) -> Trip {
  var rng = random.new(seed)
  leg = Leg(Route.all[0], edit rng)
  Trip { leg, rng }
}

pub fn Trip.choose(edit self, side: Side, move: Move) {
  claim self == Trip { ..old self, leg: (old @leg).after_move(side, move) }

  @leg.choose(side, move)
}

// For claims, as `Child.after_move` is.
pub fn Trip.after_move(self, side: Side, move: Move) -> Trip {
  var next = copy self
  next.choose(side, move)
  next
}

pub fn Trip.advance(edit self) {
  require @stop is none

  // Treats change only on arrival, and each child then gets what their own account says.
  claim (@stop is not none) == @leg.is_over()
  claim if @stop is none { @treats == old @treats }
  claim if @stop is some(accounts) {
    every side: Side {
      accounts.of(side) == settle(@leg.cabin, side, @leg.tick, (old @treats).of(side))
        and @treats.of(side) == accounts.of(side).kept
    }
  }

  @leg.advance()
  if not @leg.is_over() { return }
  left = settle(@leg.cabin, :left, @leg.tick, @treats.left)
  right = settle(@leg.cabin, :right, @leg.tick, @treats.right)
  @treats = Pair { left: left.kept, right: right.kept }
  @stop = Pair { left, right }
}

pub fn Trip.next_route(self) -> Route? { Route.all.get(Int(@leg.route) + 1) }

pub fn Trip.is_over(self) -> Bool { @stop is not none and @next_route() is none }

// Leaves a rest stop, with both children back in their own seats.
pub fn Trip.drive_on(edit self) {
  require @stop is not none and not @is_over()

  claim @treats == old @treats

  @leg = Leg(@next_route() else panic("the trip isn't over"), edit @rng)
  @stop = none
}

// The child with more treats, or none in a tie.
pub fn Trip.leader(self) -> Side? {
  if @treats.left == @treats.right { return none }
  if @treats.left > @treats.right { :left } else { :right }
}
