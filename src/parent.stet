// The parent at the wheel: when they look in the mirror, and what they notice there.
import random { Rng }
import ./road { Route, Slide }

// `lifting` is the warning, as their eyes leave the road.
pub type Gaze = road | lifting | mirror

// This much blame earns a scolding. The top of seat.stet says why claims spell it out.
pub const patience = 100

// The blame for a child who moved so many steps toward their sibling in one tick. Moving away isn't
// a shove, and may not have been the child's doing.
pub fn blame(moved: Int, slide: Slide, gaze: Gaze) -> Size {
  if gaze is :mirror and moved > 0 { max(moved - slide, 0) } else { 0 }
}

const least_warning = 10

// In ticks. The parent gets more suspicious as the trip goes on.
data Habits { warning: Warning, longest_break: Size }
type Warning = Size where it >= least_warning

table habits_on(route: Route) -> Habits {
  :orchard => Habits { warning: 16, longest_break: 100 }
  :gorge   => Habits { warning: 13, longest_break: 80 }
  :pass    => Habits { warning: 10, longest_break: 60 }
}

// Where the parent looks in each tick of a leg. It's settled beforehand, so it can't favor a child.
pub type Glances { gazes: List<Gaze> }
  claim has_warnings(@gazes)

// The parent's eyes have been off the road for half a second before any tick in the mirror, and for
// a look's first tick, all of that was the warning.
spec fn has_warnings(gazes: [Gaze]) -> Bool {
  every tick in 0..gazes.size {
    if gazes[tick] is :mirror {
      tick >= 10 and every earlier in tick - 10..tick {
        if gazes[tick - 1] is :mirror {
          gazes[earlier] is not :road
        } else {
          gazes[earlier] is :lifting
        }
      }
    }
  }
}

pub fn Glances.new(route: Route, ticks: Size, edit rng: Rng) -> Glances {
  habits = habits_on(route)
  var gazes = List<Gaze>()
  while gazes.size < ticks {
    gazes.grow_by(rng.between(30, habits.longest_break), :road)
    gazes.grow_by(habits.warning, :lifting)
    gazes.grow_by(rng.between(24, 50), :mirror)
  }

  gazes.truncate(ticks)
  Glances { gazes }
}

// At the rest stop, the parent is busy parking.
pub fn Glances.at(self, tick: Size) -> Gaze {
  if tick < @gazes.size { @gazes[tick] } else { :road }
}

pub proof fn every_look_has_a_warning(glances: Glances, earlier: Size, tick: Size) {
  require tick - 10 <= earlier < tick

  claim if glances.at(tick) is :mirror { tick >= 10 and glances.at(earlier) is not :road }
  claim if glances.at(tick) is :mirror and glances.at(tick - 1) is not :mirror {
    glances.at(earlier) is :lifting
  }
}
