// One leg of the trip, from a start to a rest stop, played a tick at a time.
import random { Rng }
import ./cabin { Cabin }
import ./child { Move }
import ./parent { Gaze, Glances }
import ./road { Road, Route, Stretch }
import ./sides { Side }

// There's one road, which both children ride on.
pub type Leg {
  pub readonly route: Route,
  pub readonly road: Road,
  glances: Glances,  // This is private, so that nobody can see a look coming before its warning.
  pub readonly tick: Size = 0,
  pub readonly cabin: Cabin = Cabin(),
}

pub fn Leg.new(route: Route, edit rng: Rng) -> Leg {
  road = Road(route, edit rng)
  Leg { route, road, glances: Glances(route, road.length(), edit rng) }
}

pub fn Leg.is_over(self) -> Bool { @tick >= @road.length() }

// The road that's so many ticks ahead of the car.
pub fn Leg.ahead(self, ticks: Size) -> Stretch { @road.at(@tick + ticks) }

pub fn Leg.gaze(self) -> Gaze {
  claim result == @glances.at(@tick)

  @glances.at(@tick)
}

pub fn Leg.choose(edit self, side: Side, move: Move) { @cabin.choose(side, move) }

pub fn Leg.advance(edit self) {
  require not @is_over()

  // The tick is played on the road that both children were shown.
  claim @cabin == (old @cabin).after((old self).ahead(0), (old self).gaze())
  claim @tick == old @tick + 1 and @road == old @road and @glances == old @glances

  // Blame follows the same gaze that the mirror shows.
  claim if (old self).gaze() is not :mirror { @cabin.blame == old @cabin.blame }

  @cabin = @cabin.after(@ahead(0), @gaze())
  @tick += 1
}
