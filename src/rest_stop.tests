import ./sides { Pair }

fn cabin_with(territory: (Size, Size), blame: (Size, Size) = (0, 0)) -> Cabin {
  Cabin {
    ..Cabin(),
    territory: Pair { left: territory.0, right: territory.1 },
    blame: Pair { left: blame.0, right: blame.1 },
  }
}

test "the child who held more can still leave with fewer treats" {
  cabin = cabin_with((8500, 6499), (399, 99))
  expect settle(cabin, :left, 1000, 4) == Account {
    territory: 8500,
    scoldings: 3,
    brought: 4,
    earned: 9,
    bonus: 2,
    docked: 6,
    kept: 9,
  }

  expect settle(cabin, :right, 1000, 4) == Account {
    territory: 6499,
    scoldings: 0,
    brought: 4,
    earned: 6,
    bonus: 0,
    docked: 0,
    kept: 10,
  }
}

test "nobody wins the middle in a tie" {
  expect settle(cabin_with((500, 500)), each(Side.all), 1000, 0).bonus == 0
}

test "docking reaches the treats from earlier stops, and ends at nothing" {
  cabin = cabin_with((1000, 2000), (400, 0))
  expect settle(cabin, :left, 1000, 10).kept == 3
  expect settle(cabin, :left, 1000, 2).kept == 0
}
