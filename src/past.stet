// The record of a tick that has been driven, from which a leg can be gone over afterward.
import ./cabin { Cabin }
import ./parent { Gaze }
import ./road { Stretch }
import ./sides { Pair, Side }
import ./seat

// What a tick, or several, did for one child. Steps count toward the sibling, and `car` is how many
// the car alone would have moved them.
pub data Figures { moved: Int, car: Int, blame: Size, scoldings: Size }
  where blame > 0 or scoldings == 0

pub fn Figures.plus(self, other: Figures) -> Figures {
  Figures {
    moved: @moved + other.moved,
    car: @car + other.car,
    blame: @blame + other.blame,
    scoldings: @scoldings + other.scoldings,
  }
}

// `cabin` is as the tick began, with the moves that were made for it.
pub data PastTick { cabin: Cabin, stretch: Stretch, gaze: Gaze, figures: Pair<Figures> }

pub fn PastTick.new(before: Cabin, stretch: Stretch, gaze: Gaze, after: Cabin) -> PastTick {
  claim result.cabin == before and result.stretch == stretch and result.gaze == gaze
  claim every side: Side {
    (own, start) = (result.figures.of(side), before.seat.reach.of(side))
    start + own.moved == after.seat.reach.of(side)
      and start + own.car == (start + stretch.slide(side)).clamp(0, seat.seat_width)
      and before.blame.of(side) + own.blame == after.blame.of(side)
      and before.blame.of(side) / 100 + own.scoldings == after.blame.of(side) / 100
  }

  left = figures_for(:left, before, stretch, after)
  right = figures_for(:right, before, stretch, after)
  PastTick { cabin: before, stretch, gaze, figures: Pair { left, right } }
}

fn figures_for(side: Side, before: Cabin, stretch: Stretch, after: Cabin) -> Figures {
  Figures {
    moved: after.seat.reach.of(side) - before.seat.reach.of(side),
    car: before.seat.slide_within(side, stretch.slide(side)),
    blame: after.blame.of(side) - before.blame.of(side),
    scoldings: after.scoldings(side) - before.scoldings(side),
  }
}
