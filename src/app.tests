// Plays a trip in which Ada only sits, and gives each leg's length, watched ticks and Ben's
// territory.
fn App.sit_out_trip(edit self) -> List<(Int, Int, Int)> {
  var legs = List<(Int, Int, Int)>(), watched = 0
  loop {
    leg = @game?.trip.leg else panic("there's no game")
    if @phase() is :driving {
      if leg.gaze() is :mirror { watched += 1 }
      @advance()
      continue
    }

    legs.push((leg.tick, replace(edit watched, 0), leg.cabin.territory.right))
    is_last = @phase() is :arrived
    @go_on()
    if is_last { return legs }
  }
}

// Players share seeds, so these figures shouldn't change from one version to the next.
test "a seed gives the same trip and rematch as it always has" {
  var app = App(21)
  app.start(:computer(:ruthless))
  expect app.sit_out_trip() == [(821, 261, 6808), (863, 271, 9833), (1082, 442, 13863)]
  expect app.sit_out_trip() == [(796, 258, 10138), (921, 331, 11065), (1066, 437, 11620)]
}

test "a tick is recorded with the computer's move for it" {
  var app = App(21)
  app.start(:computer(:ruthless))
  for _ in 0..5 { app.advance() }
  past = app.game?.trip.leg.past else panic("there's no game")
  expect past.map(driven => (driven.cabin.children.right.stance, driven.figures.right.moved))
    == [(:sitting, 0), (:sitting, 0), (:sitting, 0), (:sitting, 0), (:leaning, 10)]
}
