import ./seating { alone_at }

// The figures for a child who sits through one tick, so far from their own seat.
fn figures_at(side: Side, reach: Size, stretch: Stretch) -> Figures {
  cabin = alone_at(side, reach)
  PastTick(cabin, stretch, :road, cabin.after(stretch, :road)).figures.of(side)
}

test "the car alone moves nobody past either end of the middle seat" {
  side = each(Side.all)
  (toward, away) = (Stretch.bend(side, :sharp), Stretch.bend(side.other(), :sharp))
  expect [0, 12, 30, 2400].map(reach => figures_at(side, reach, away).car) == [0, -12, -30, -30]
  expect [0, 2370, 2388, 2400].map(reach => figures_at(side, reach, toward).car) == [30, 30, 12, 0]
}

test "a tick has figures even if nobody saw it" {
  expect figures_at(each(Side.all), 600, :braking)
    == Figures { moved: 4, car: 30, blame: 0, scoldings: 0 }
}
