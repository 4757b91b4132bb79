// One leg of the trip, from a start to a rest stop, played a tick at a time.
import random { Rng }
import ./cabin { Cabin }
import ./child { Move }
import ./road { Road, Route, Stretch }
import ./sides { Side }

// There's one road, which both children ride on.
pub type Leg {
  pub readonly route: Route,
  pub readonly road: Road,
  pub readonly tick: Size = 0,
  pub readonly cabin: Cabin = Cabin(),
}

pub fn Leg.new(route: Route, edit rng: Rng) -> Leg { Leg { route, road: Road(route, edit rng) } }

pub fn Leg.is_over(self) -> Bool { @tick >= @road.length() }

// The road that's so many ticks ahead of the car.
pub fn Leg.ahead(self, ticks: Size) -> Stretch { @road.at(@tick + ticks) }

pub fn Leg.choose(edit self, side: Side, move: Move) { @cabin.choose(side, move) }

pub fn Leg.advance(edit self) {
  require not @is_over()

  @cabin = @cabin.after(@ahead(0))
  @tick += 1
}
