// The two sides of the car. A child is known by the side that they sit on.

pub type Side = left | right

pub fn Side.other(self) -> Side {
  claim result != self

  if self is :left { :right } else { :left }
}

// One value for each child.
pub data Pair<T> { left: T, right: T }

pub fn Pair.of(self, side: Side) -> edit T {
  if side is :left { @left } else { @right }
}
