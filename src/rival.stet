// The computer's child. It has a player's four moves and a player's view, and it's slow to react.
import random { Rng }
import ./cabin { Cabin }
import ./child { Move, Puff }
import ./leg { Leg }
import ./parent { Gaze }
import ./road { Sharpness, Stretch, sight_ticks }
import ./seat { strip_width }
import ./sides { Side }

// In ticks. It's never longer than the road that's in sight.
type Reaction = Int where 1 <= it <= sight_ticks

// `daydreams` is the chance that it fails to look up when it should. One that `feints` knows to
// retreat from a brace, and not to lean on one. It keeps a `reserve` of puff for the next good
// bend.
pub table Level | reaction: Reaction | daydreams: F64 | feints: Bool | reserve: Puff {
  dozy          | 10                 | 0.45           | false        | 70
  sly           | 6                  | 0.2            | true         | 70
  ruthless      | 4                  | 0.03           | true         | 35
}

// All that the rival decides from, and all of it is on the screen, though rounded. `coming` is the
// road that it will be on when its move lands.
data Sight { cabin: Cabin, gaze: Gaze, coming: Stretch }

pub type Rival {
  pub readonly level: Level,
  pub readonly side: Side,
  plan: Move = :sit,
  ticks_to_react: Size = 0,
  rng: Rng,
}

pub fn Rival.new(level: Level, side: Side, seed: u64) -> Rival {
  Rival { level, side, rng: random.new(seed) }
}

// Call this once in each tick. The move that it returns was chosen a reaction time ago.
pub fn Rival.play(edit self, leg: Leg) -> Move? {
  var move: Move? = none
  if @ticks_to_react == 0 {
    move = @plan
    @ticks_to_react = @level.reaction
    sight = Sight { cabin: leg.cabin, gaze: leg.gaze(), coming: leg.ahead(@level.reaction) }
    if not @rng.chance(@level.daydreams) { @plan = decide(@level, @side, sight) }
  }

  @ticks_to_react -= 1
  move
}

// For claims, as `Child.after_move` is.
pub fn Rival.after_play(self, leg: Leg) -> (Rival, Move?) {
  var next = copy self
  move = next.play(leg)
  (next, move)
}

fn decide(level: Level, side: Side, sight: Sight) -> Move {
  own = sight.cabin.children.of(side)
  sibling = sight.cabin.children.of(side.other())
  slide = sight.coming.slide(side)
  is_close = sight.cabin.seat.gap() < strip_width
  is_watched = sight.gaze is not :road

  if level.feints and is_watched and sibling.is_off_balance() { return :retreat }
  if level.feints and is_close and sibling.stance is :bracing { return :sit }
  if slide >= Sharpness.sharp.slide { return :lean }
  if own.puff <= level.reserve or (sight.cabin.seat.reach.of(side) == 0 and slide < 0) {
    return :sit
  }

  if is_close and sibling.stance is :leaning and (slide < 0 or is_watched) { return :brace }
  if slide >= 0 and not is_watched { :lean } else { :sit }
}
