// One child: what they're doing, and how far that would take them with nobody in the way.
// Everything is measured from their own seat toward the middle, so the same code serves both sides.
import ./road { Slide }

pub const max_puff = 200

// The energy that leaning and bracing use up.
pub type Puff = Int where 0 <= it <= max_puff

// After this many ticks of leaning on a brace, a child has their whole weight on it.
const ticks_to_commit = 6

// What a player can ask for.
pub type Move = sit | lean | brace | retreat

// In each tick, a child goes `twelfths` of the way that the car would throw them, and `effort`
// steps further. A stance with `ticks` runs its course, and the others last until the player
// changes them.
pub table Stance | twelfths: u8 | effort: i8 | puff: i8 | ticks: Size {
  sitting        | 3            | -3         | 2        | 0
  leaning        | 8            | 10         | -2       | 0
  bracing        | 0            | 0          | -3       | 0
  retreating     | 8            | -60        | 0        | 8
  toppling       | 8            | 45         | -12      | 8
  winded         | 6            | -3         | 2        | 30
  scolded        | 3            | -15        | 2        | 30
}

table Move.stance(self) -> Stance {
  :sit     => :sitting
  :lean    => :leaning
  :brace   => :bracing
  :retreat => :retreating
}

pub type Child {
  pub readonly stance: Stance = :sitting,
  pub readonly puff: Puff = max_puff,
  ticks_left: Size = 0,
  // How many ticks in a row they've leaned on a sibling who's braced.
  strain: Size = 0,
}
  claim (@ticks_left > 0) == (@stance.ticks > 0)

pub fn Child.new() -> Child { Child {} }

// A move is ignored while a stance runs its course, so a key that repeats gains nothing.
pub fn Child.choose(edit self, move: Move) {
  // A child who's free to move always does as they're asked, and any other carries on.
  claim if old @stance is :sitting | :leaning | :bracing {
    @stance == move.stance()
  } else {
    self == old self
  }

  // Asking for a move neither costs puff nor gives any back.
  claim @puff == old @puff

  // No other move can be taken for a lean.
  claim if @is_shoving() { move is :lean or (old self).is_shoving() }

  if @ticks_left == 0 { @begin(move.stance()) }
}

// A claim can't make a call that edits its argument, so claims name a move's outcome by this.
pub fn Child.after_move(self, move: Move) -> Child {
  var next = copy self
  next.choose(move)
  next
}

pub spec fn Child.is_shoving(self) -> Bool { @stance is :leaning | :toppling }

// A scolded child is sent back toward their own seat, whatever they were doing.
pub fn Child.scold(edit self) { @begin(:scolded) }

// Whether they'd fall if their sibling got out of the way.
pub fn Child.is_off_balance(self) -> Bool { @stance is :leaning and @strain >= ticks_to_commit }

pub fn Child.topple(edit self) { @begin(:toppling) }

fn Child.begin(edit self, stance: Stance) {
  @stance = stance
  @ticks_left = stance.ticks
}

// How many steps the child would move in this tick if nothing stopped them.
pub fn Child.urge(self, slide: Slide) -> Int {
  slide * Int(@stance.twelfths) / 12 + Int(@stance.effort)
}

pub fn Child.end_tick(edit self, is_against_brace: Bool) {
  // However a child ran out of puff, they're winded, as soon as their stance has run its course.
  claim if @puff == 0 {
    @stance is :winded or (@stance == old @stance and @ticks_left > 0)
  }

  // Nothing else winds them.
  claim if @stance is :winded { @puff == 0 or old @stance is :winded }

  @strain = if @stance is :leaning and is_against_brace { @strain + 1 } else { 0 }
  @puff = (@puff + Int(@stance.puff)).clamp(0, max_puff)
  match @ticks_left {
    0 => {}
    1 => @begin(:sitting)
    else => @ticks_left -= 1
  }

  if @ticks_left == 0 and @puff == 0 { @begin(:winded) }
}
