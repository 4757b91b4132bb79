import ./past { PastTick }

// Plays a trip in which Ada only sits, and gives each leg's length, watched ticks and Ben's
// territory.
fn App.sit_out_trip(edit self) -> List<(Int, Int, Int)> {
  var legs = List<(Int, Int, Int)>(), watched = 0
  loop {
    leg = @game?.trip.leg else panic("there's no game")
    if @phase() is :driving {
      if leg.gaze() is :mirror { watched += 1 }
      @advance()
      continue
    }

    legs.push((leg.tick, replace(edit watched, 0), leg.cabin.territory.right))
    is_last = @phase() is :arrived
    @go_on()
    if is_last { return legs }
  }
}

// Players share seeds, so these figures shouldn't change from one version to the next, unless a
// rule does.
test "a seed gives the same trip and rematch as it always has" {
  var app = App(21)
  app.start(:computer(:ruthless))
  expect app.sit_out_trip() == [(821, 261, 7210), (863, 271, 10237), (1082, 442, 14346)]
  expect app.sit_out_trip() == [(796, 258, 10488), (921, 331, 11478), (1066, 437, 12099)]
}

// Plays a trip in which Ada leans for three seconds and sits for two. It gives each child's places
// and puff, added up over the ticks, and their blame.
fn totals_against(level: Level) -> List<(Int, Int, Int)> {
  var app = App(21), ticks = List<PastTick>()
  app.start(:computer(level))
  while app.phase() is not :arrived {
    app.go_on()
    app.choose(:left, if ticks.size % 100 < 60 { :lean } else { :sit })
    app.advance()
    ticks.push(app.game?.trip.leg.past.last() else panic("a tick was driven"))
  }

  Side.all.map(
    side => (
      ticks.sum(driven => Int(driven.cabin.seat.reach.of(side))),
      ticks.sum(driven => Int(driven.cabin.children.of(side).puff)),
      ticks.sum(driven => Int(driven.figures.of(side).blame)),
    )
  )
}

// These figures are from when it took a whole strip to hold one.
test "places, puff and blame don't depend on how strips are counted" {
  expect totals_against(:dozy) == [(1658715, 327016, 959), (3790839, 293525, 466)]
  expect totals_against(:sly) == [(1620874, 357324, 1438), (3677862, 303920, 98)]
  expect totals_against(:ruthless) == [(1421224, 387342, 1534), (3962289, 253988, 0)]
}

test "a tick is recorded with the computer's move for it" {
  var app = App(21)
  app.start(:computer(:ruthless))
  for _ in 0..5 { app.advance() }
  past = app.game?.trip.leg.past else panic("there's no game")
  expect past.map(driven => (driven.cabin.children.right.stance, driven.figures.right.moved))
    == [(:sitting, 0), (:sitting, 0), (:sitting, 0), (:sitting, 0), (:leaning, 10)]
}
