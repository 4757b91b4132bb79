// One leg of the trip, from a start to a rest stop, played a tick at a time.
import random { Rng }
import ./cabin { Cabin }
import ./child { Move }
import ./parent { Gaze, Glances }
import ./past { PastTick }
import ./road { Road, Route, Stretch }
import ./sides { Side }

// There's one road, which both children ride on.
pub type Leg {
  pub readonly route: Route,
  pub readonly road: Road,
  glances: Glances,  // This is private, so that nobody can see a look coming before its warning.
  pub readonly tick: Size = 0,
  pub readonly cabin: Cabin = Cabin(),
  pub readonly past: List<PastTick> = [],
}
  // Only a tick can move a child, or change their territory or blame.
  claim every method except [advance] { @tick == old @tick and @cabin.has_standings_of(old @cabin) }

  // The record has each tick that's been driven, and none that's still to come.
  claim @past.size == @tick
  claim every method except [advance] { @past == old @past }

  // It accounts for all of each child's blame and scoldings.
  claim every side: Side {
    @past.sum(driven => driven.figures.of(side).blame) == @cabin.blame.of(side)
      and @past.sum(driven => driven.figures.of(side).scoldings) == @cabin.blame.of(side) / 100
  }

  // Nothing that a child does can change the road, or when the parent looks.
  claim every method {
    @route == old @route and @road == old @road and @glances == old @glances
  }

  // The road has as much for one child as for the other.
  claim @road.is_balanced()

  // The car never drives past the rest stop.
  claim @tick <= @road.length()

  // No strip is credited twice for one tick.
  claim @cabin.territory.left + @cabin.territory.right <= 16 * @tick

pub fn Leg.new(route: Route, edit rng: Rng) -> Leg {
  // Both children start in their own seats, with nothing to their names.
  claim result.route == route and result.tick == 0 and result.cabin == Cabin()
  claim not result.is_over()

  road = Road(route, edit rng)
  Leg { route, road, glances: Glances(route, road.length(), edit rng) }
}

pub fn Leg.is_over(self) -> Bool { @tick >= @road.length() }

// The road that's so many ticks ahead of the car.
pub fn Leg.ahead(self, ticks: Size) -> Stretch { @road.at(@tick + ticks) }

pub fn Leg.gaze(self) -> Gaze {
  claim result == @glances.at(@tick)

  @glances.at(@tick)
}

pub spec fn Leg.has_glances_of(self, other: Leg) -> Bool { @glances == other.glances }

pub fn Leg.choose(edit self, side: Side, move: Move) {
  claim @cabin == (old @cabin).after_move(side, move)

  @cabin.choose(side, move)
}

// For claims, as `Child.after_move` is.
pub fn Leg.after_move(self, side: Side, move: Move) -> Leg {
  var next = copy self
  next.choose(side, move)
  next
}

pub fn Leg.advance(edit self) {
  require not @is_over()

  // The tick is played on the road that both children were shown.
  claim @cabin == (old @cabin).after((old self).ahead(0), (old self).gaze())
  claim @tick == old @tick + 1 and @road == old @road and @glances == old @glances

  // Blame follows the same gaze that the mirror shows.
  claim if (old self).gaze() is not :mirror { @cabin.blame == old @cabin.blame }

  // The tick is recorded just as it was played, and the earlier ones stay as they were.
  claim @past == old @past + [PastTick(old @cabin, (old self).ahead(0), (old self).gaze(), @cabin)]

  (stretch, gaze) = (@ahead(0), @gaze())
  next = @cabin.after(stretch, gaze)
  @past.push(PastTick(@cabin, stretch, gaze, next))
  @cabin = next
  @tick += 1
}

// For claims, as `Child.after_move` is.
pub fn Leg.after_tick(self) -> Leg {
  var next = copy self
  next.advance()
  next
}
