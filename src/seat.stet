// The middle seat, which is marked off in strips, and how much of it each child covers.
import ./road { Slide }
import ./sides { Pair, Side }

// Throughout the program, claims and spec functions spell out the rules' numbers, such as 2400 and
// 150 for the seat and 100 for a scolding. Keep them so. A claim that used the code's constant
// would change along with it, and so would still be proved after a slip in that constant.
pub const strip_count = 16
pub const strip_width = 150
pub const seat_width = strip_count * strip_width
const half_strip = strip_width / 2

// How many steps a child has come from the edge of their own seat.
pub type Reach = Int where 0 <= it <= seat_width

// Strips are numbered from the left.
pub type Strip = Int where 0 <= it < strip_count

// How many steps a child tries to move in one tick. A child who's anchored can't be pushed.
pub data Push { steps: Int, is_anchored: Bool = false }

pub type Seat { pub readonly reach: Pair<Reach> }
  // The children never overlap.
  claim @reach.left + @reach.right <= seat_width

pub fn Seat.new() -> Seat { Seat { reach: Pair { left: 0, right: 0 } } }

// A child holds a strip if they cover half of it or more. If they both do, it's nobody's, since it
// can't be shared, and can't go to one without favoring a side.
pub fn Seat.holds(self, side: Side, strip: Strip) -> Bool {
  claim result == match @steps_on(side, strip) {
    0..=74 => false
    75 => @steps_on(side.other(), strip) != 75
    else => true
  }

  @covers_half(side, strip) and not @covers_half(side.other(), strip)
}

// How many of a strip's steps are under a child, with both measured from the left of the seat.
spec fn Seat.steps_on(self, side: Side, strip: Strip) -> Int {
  (from, to) = if side is :left { (0, @reach.left) } else { (2400 - @reach.right, 2400) }
  max(min(to, 150 * strip + 150) - max(from, 150 * strip), 0)
}

fn Seat.covers_half(self, side: Side, strip: Strip) -> Bool {
  strips_before = if side is :left { strip } else { strip_count - 1 - strip }
  strips_before * strip_width + half_strip <= @reach.of(side)
}

pub fn Seat.strips_held(self, side: Side) -> Size {
  claim every strip: Strip {
    @holds(side, strip)
      == if side is :left { strip < result } else { strip >= strip_count - result }
  }

  // Nobody is credited with over half a strip more than they cover, or over half a strip less.
  claim -75 <= 150 * result - @reach.of(side) <= 75

  reach = @reach.of(side)
  is_split_evenly = @gap() == 0 and reach % strip_width == half_strip
  if is_split_evenly { reach / strip_width } else { (reach + half_strip) / strip_width }
}

pub proof fn no_strip_is_shared(seat: Seat, strip: Strip) {
  claim not (seat.holds(:left, strip) and seat.holds(:right, strip))
  claim seat.strips_held(:left) + seat.strips_held(:right) <= strip_count
}

// Children who are pressed together leave no strip empty, unless they have exactly half of it each.
pub proof fn no_strip_is_wasted(seat: Seat, strip: Strip) {
  require seat.reach.left + seat.reach.right == 2400

  claim seat.holds(:left, strip) or seat.holds(:right, strip) or seat.reach.left == 150 * strip + 75
}

// The steps between the children.
pub fn Seat.gap(self) -> Int { seat_width - @reach.left - @reach.right }

// How far a slide would take a child with nobody in the way, stopping at either end of the seat.
pub fn Seat.slide_within(self, side: Side, slide: Slide) -> Slide {
  on_seat(@reach.of(side) + slide) - @reach.of(side)
}

// Moves both children at once, so that neither has the advantage of going first.
pub fn Seat.shift(edit self, pushes: Pair<Push>) {
  // Anywhere on the seat, a child who pushes as hard as a sibling who isn't anchored keeps their
  // ground. One who pushes harder, by more than the odd step, wins some if there's any left.
  claim every side: Side {
    (own, sibling) = (pushes.of(side), pushes.of(side.other()))
    (before, after) = ((old @reach).of(side), @reach.of(side))
    if own.steps > 0 and own.steps >= sibling.steps and not sibling.is_anchored {
      can_win = own.steps > sibling.steps + 1 and before < seat_width
      if can_win { after > before } else { after >= before }
    }
  }

  left = @reach.left + pushes.left.steps
  right = @reach.right + pushes.right.steps
  overlap = max(left + right - seat_width, 0)
  @reach = Pair {
    left: on_seat(left - ground_given(overlap, pushes.left, pushes.right)),
    right: on_seat(right - ground_given(overlap, pushes.right, pushes.left)),
  }
}

// A child stops at either end of the middle seat.
fn on_seat(steps: Int) -> Reach { steps.clamp(0, seat_width) }

// Half is rounded up for both children, since an odd step can't go to one without favoring a side.
fn ground_given(overlap: Size, own: Push, sibling: Push) -> Size {
  if own.is_anchored == sibling.is_anchored { return overlap.ceil_div(2) }
  if own.is_anchored { 0 } else { overlap }
}
