// Helpers that put the children on the seat, for tests that don't drive them there.
import ./cabin { Cabin }
import ./parent { Gaze }
import ./road { Stretch }
import ./seat { Push, Reach, Seat }
import ./sides { Pair, Side }

pub fn seat_at(left: Reach, right: Reach) -> Seat {
  var seat = Seat()
  seat.shift(Pair { left: Push { steps: left }, right: Push { steps: right } })
  seat
}

// Both children are sitting, and they touch in the center of the seat.
pub fn crowded() -> Cabin { Cabin { ..Cabin(), seat: seat_at(1200, 1200) } }

// Both children are sitting. One is so far in, and the other is in their own seat.
pub fn alone_at(side: Side, reach: Reach) -> Cabin {
  Cabin { ..Cabin(), seat: if side is :left { seat_at(reach, 0) } else { seat_at(0, reach) } }
}

// A child has leaned on their sibling's brace for so many ticks, in the center of the seat.
pub fn straining(
  ticks: Size,
  side: Side = :left,
  stretch: Stretch = :bend(:left, :sharp),
  gaze: Gaze = :mirror,
) -> Cabin {
  var cabin = crowded()
  cabin.choose(side, :lean)
  cabin.choose(side.other(), :brace)
  for _ in 0..ticks { cabin = cabin.after(stretch, gaze) }
  cabin
}
