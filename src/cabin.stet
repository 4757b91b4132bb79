// Everything that happens in the back of the car in one tick.
import ./child { Child, Move }
import ./road { Stretch }
import ./seat { Push, Seat }
import ./sides { Pair, Side }

pub data Cabin {
  seat: Seat,
  children: Pair<Child>,
  // The strips that each child has held, added up over the ticks of this leg.
  territory: Pair<Size>,
}

pub fn Cabin.new() -> Cabin {
  Cabin {
    seat: Seat(),
    children: Pair { left: Child(), right: Child() },
    territory: Pair { left: 0, right: 0 },
  }
}

pub fn Cabin.choose(edit self, side: Side, move: Move) { @children.of(side).choose(move) }

// The cabin one tick later. Each child's part is worked out from this tick's cabin, so neither goes
// first.
pub fn Cabin.after(self, stretch: Stretch) -> Cabin {
  // Territory grows by exactly the strips that a child holds as the tick ends.
  claim every side: Side {
    result.territory.of(side) == @territory.of(side) + result.seat.strips_held(side)
  }

  var next = copy self
  next.seat.shift(Pair { left: @push(:left, stretch), right: @push(:right, stretch) })
  next.finish_tick(:left)
  next.finish_tick(:right)
  next
}

fn Cabin.push(self, side: Side, stretch: Stretch) -> Push {
  child = @children.of(side)
  Push { steps: child.urge(stretch.slide(side)), is_anchored: child.stance is :bracing }
}

fn Cabin.finish_tick(edit self, side: Side) {
  @children.of(side).end_tick()
  @territory.of(side) += @seat.strips_held(side)
}
