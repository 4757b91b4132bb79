// Everything that happens in the back of the car in one tick.
import ./child { Child, Move }
import ./parent { Gaze, patience }
import ./road { Stretch }
import ./seat { Push, Seat }
import ./sides { Pair, Side }

pub data Cabin {
  seat: Seat,
  children: Pair<Child>,
  // The strips that each child has held, added up over the ticks of this leg.
  territory: Pair<Size>,
  // The steps that the parent has seen and the car didn't explain, in this leg.
  blame: Pair<Size>,
}

pub fn Cabin.new() -> Cabin {
  claim every side: Side {
    result.seat.reach.of(side) == 0
      and result.territory.of(side) == 0
      and result.blame.of(side) == 0
      and result.children.of(side).stance is :sitting
  }

  Cabin {
    seat: Seat(),
    children: Pair { left: Child(), right: Child() },
    territory: Pair { left: 0, right: 0 },
    blame: Pair { left: 0, right: 0 },
  }
}

pub fn Cabin.scoldings(self, side: Side) -> Size { @blame.of(side) / patience }

pub fn Cabin.choose(edit self, side: Side, move: Move) {
  // A move changes what its own child is doing, and nothing else.
  claim @children.of(side) == (old @children).of(side).after_move(move)
  claim @children.of(side.other()) == (old @children).of(side.other())
  claim @has_standings_of(old self)

  @children.of(side).choose(move)
}

// For claims, as `Child.after_move` is.
pub fn Cabin.after_move(self, side: Side, move: Move) -> Cabin {
  var next = copy self
  next.choose(side, move)
  next
}

// Whether nobody has gained or lost any ground, territory or blame.
pub spec fn Cabin.has_standings_of(self, before: Cabin) -> Bool {
  @seat == before.seat and @territory == before.territory and @blame == before.blame
}

// The cabin one tick later. Each child's part is worked out from this tick's cabin, so neither goes
// first.
pub fn Cabin.after(self, stretch: Stretch, gaze: Gaze) -> Cabin {
  // Territory grows by exactly the strips that a child holds as the tick ends.
  claim every side: Side {
    result.territory.of(side) == @territory.of(side) + result.seat.strips_held(side)
  }

  // Nobody is blamed unless the parent is looking.
  claim if gaze is not :mirror { result.blame == @blame }

  // A child who's seen moving toward their sibling is blamed for the steps beyond the place on the
  // seat where the car alone would have left them.
  claim every side: Side {
    (start, end) = (@seat.reach.of(side), result.seat.reach.of(side))
    carried_to = (start + stretch.slide(side)).clamp(0, seat.seat_width)
    is_noticed = gaze is :mirror and end > start and end > carried_to
    result.blame.of(side) - @blame.of(side) == if is_noticed { end - carried_to } else { 0 }
  }

  // Neither the road nor a sibling can get a child into trouble who isn't leaning, or
  // toppling after a lean. And nobody topples who wasn't leaning.
  claim every side: Side {
    if @children.of(side).stance is not :leaning | :toppling {
      result.blame.of(side) == @blame.of(side)
    }
  }

  claim every side: Side {
    if result.children.of(side).stance is :leaning | :toppling {
      @children.of(side).stance is :leaning | :toppling
    }
  }

  // Each hundred steps of a child's own blame get them a scolding, and nothing else does.
  claim every side: Side {
    is_scolded = result.children.of(side).stance is :scolded
    if result.blame.of(side) / 100 > @blame.of(side) / 100 {
      is_scolded
    } else {
      not is_scolded or @children.of(side).stance is :scolded
    }
  }

  var next = copy self
  next.seat.shift(Pair { left: @push(:left, stretch), right: @push(:right, stretch) })
  next.finish_tick(:left, self, stretch, gaze)
  next.finish_tick(:right, self, stretch, gaze)
  next
}

fn Cabin.push(self, side: Side, stretch: Stretch) -> Push {
  child = @children.of(side)
  Push { steps: child.urge(stretch.slide(side)), is_anchored: child.stance is :bracing }
}

fn Cabin.finish_tick(edit self, side: Side, before: Cabin, stretch: Stretch, gaze: Gaze) {
  sibling = before.children.of(side.other())
  edit child = @children.of(side)
  child.end_tick(is_against_brace: sibling.stance is :bracing and @seat.gap() == 0)
  if before.children.of(side).is_off_balance() and sibling.stance is :retreating { child.topple() }
  @territory.of(side) += @seat.strips_held(side)

  moved = @seat.reach.of(side) - before.seat.reach.of(side)
  @blame.of(side) += parent.blame(moved, before.seat.slide_within(side, stretch.slide(side)), gaze)
  if @scoldings(side) > before.scoldings(side) { @children.of(side).scold() }
}
