// The road, and what it does to the back seat. Time is counted in ticks, and distance along the
// seat in steps.
import random { Rng }
import ./sides { Pair, Side }

pub const ticks_per_second = 20

// How far ahead the children can see.
pub const sight_ticks = 4 * ticks_per_second

// How many steps the car alone would move a child in one tick, if they were as loose as a bag of
// shopping. It's positive toward the middle of the seat.
pub type Slide = Int where -42 <= it <= 42

pub table Sharpness | slide: Slide {
  gentle            | 15
  sharp             | 30
  hairpin           | 42
}

const braking_slide = 30

// What the road is doing for one tick. A bend's side is the way that the car turns.
pub type Stretch = straight | bend(Side, Sharpness) | braking

// A bend throws both children to its outside, so the one on its inside goes toward the middle.
// Braking pitches both toward the gap between the front seats.
pub fn Stretch.slide(self, child: Side) -> Slide {
  // A straight is no excuse for anyone, and a bend is one only for the child on its inside.
  claim match self {
    :straight => result == 0
    :bend(turn, _) => (result > 0) == (turn == child) and result != 0
    :braking => result > 0
  }

  match self {
    :straight => 0
    :bend(turn, sharpness) => if turn == child { sharpness.slide } else { -sharpness.slide }
    :braking => braking_slide
  }
}

// The legs of the trip, in order, and how many bends of each kind they have to each side.
pub table Route | title: Str     | gentle: Size | sharp: Size | hairpins: Size | brakings: Size {
  orchard       | "Orchard Lane" | 2            | 2           | 0              | 2
  gorge         | "River Gorge"  | 2            | 2           | 1              | 2
  pass          | "Goat Pass"    | 1            | 3           | 2              | 3
}

// One leg's road, with a stretch for each tick.
pub type Road { pub readonly stretches: List<Stretch> }

type Bend { sharpness: Sharpness, ticks: Size }

const opening_straight = 3 * ticks_per_second

// Each side gets the same bends, in an order of its own. They're dealt one to each side at a time,
// so that nobody faces more than two in a row.
pub fn Road.new(route: Route, edit rng: Rng) -> Road {
  claim result.is_balanced()

  bends = route.bends(edit rng)
  var decks = Pair { left: bends, right: bends }
  for side in Side.all { rng.shuffle(edit decks.of(side)) }

  var brakes_after = List.filled_by(bends.size, deal => deal < route.brakings)
  rng.shuffle(edit brakes_after)

  var road = Road { stretches: List.filled(opening_straight, Stretch.straight) }
  for deal in 0..bends.size {
    invariant road.has_dealt(:left, decks.left[..deal])
      and road.has_dealt(:right, decks.right[..deal])

    road.add_bends(Pair { left: decks.left[deal], right: decks.right[deal] }, edit rng)
    if brakes_after[deal] { road.add(:braking, rng.between(20, 30), edit rng) }
  }

  road
}

// It bends for as long to the left as to the right, at each sharpness.
pub spec fn Road.is_balanced(self) -> Bool {
  every sharpness: Sharpness { @ticks_on(:left, sharpness) == @ticks_on(:right, sharpness) }
}

spec fn Road.ticks_on(self, turn: Side, sharpness: Sharpness) -> Int {
  @stretches.count_of(:bend(turn, sharpness))
}

spec fn Road.has_dealt(self, turn: Side, bends: [Bend]) -> Bool {
  every sharpness: Sharpness { @ticks_on(turn, sharpness) == ticks_in(bends, sharpness) }
}

spec fn ticks_in(bends: [Bend], sharpness: Sharpness) -> Int {
  bends.sum(bend => if bend.sharpness == sharpness { bend.ticks } else { 0 })
}

fn Route.bends(self, edit rng: Rng) -> List<Bend> {
  kinds = List.filled(@gentle, Sharpness.gentle)
    + List.filled(@sharp, Sharpness.sharp)
    + List.filled(@hairpins, Sharpness.hairpin)
  kinds.map(sharpness => Bend { sharpness, ticks: rng.between(36, 56) })
}

// Adds a bend to each side. Either may come first.
fn Road.add_bends(edit self, bends: Pair<Bend>, edit rng: Rng) {
  claim every turn: Side {
    every sharpness: Sharpness {
      @ticks_on(turn, sharpness) - (old self).ticks_on(turn, sharpness)
        == if bends.of(turn).sharpness == sharpness { bends.of(turn).ticks } else { 0 }
    }
  }

  first: Side = if rng.chance(0.5) { :left } else { :right }
  for turn in [first, first.other()] {
    bend = bends.of(turn)
    @add(:bend(turn, bend.sharpness), bend.ticks, edit rng)
  }
}

// Adds a bend or a braking, and the straight that follows it.
fn Road.add(edit self, stretch: Stretch, ticks: Size, edit rng: Rng) {
  claim every turn: Side {
    every sharpness: Sharpness {
      @ticks_on(turn, sharpness) - (old self).ticks_on(turn, sharpness)
        == if stretch == :bend(turn, sharpness) { ticks } else { 0 }
    }
  }

  @stretches.grow_by(ticks, stretch)
  @stretches.grow_by(rng.between(14, 44), :straight)
}

pub fn Road.length(self) -> Size { @stretches.size }

// The road runs straight on past the rest stop, which matters only to someone looking ahead.
pub fn Road.at(self, tick: Size) -> Stretch {
  if tick < @stretches.size { @stretches[tick] } else { :straight }
}
