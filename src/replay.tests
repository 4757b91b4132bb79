fn replay_of(first_tick: Size, last_tick: Size) -> Replay {
  Replay.of_incident(Incident { side: :left, first_tick, last_tick, stretch: :straight }, 821)
}

fn Replay.span(self) -> (Int, Int) { (@first, @last) }

fn Replay.state(self) -> (Int, Bool) { (@frame, @is_held) }

test "an incident is shown with 20 ticks on either side, within the leg" {
  expect replay_of(51, 61).span() == (31, 81)
  expect replay_of(each(0, 19, 20), 30).span() == (0, 50)
  expect replay_of(790, each(800, 801, 820)).span() == (770, 820)
  expect Replay.of_leg(821).span() == (0, 820)
}

test "it holds on its last frame, and starts again from there" {
  var replay = replay_of(51, 61)
  for frame in 31..81 {
    expect replay.state() == (frame, false)
    replay.advance()
  }

  replay.advance()
  expect replay.state() == (81, true)
  replay.hold_or_resume()
  expect replay.state() == (31, false)
}

test "it resumes from where it was held" {
  var replay = replay_of(51, 61)
  replay.advance()
  replay.hold_or_resume()
  replay.advance()
  expect replay.state() == (32, true)
  replay.hold_or_resume()
  expect replay.state() == (32, false)
}

test "a step holds it, and stops at either end" {
  var replay = replay_of(51, 61)
  replay.step(-1)
  expect replay.state() == (31, true)
  for _ in 0..60 { replay.step(1) }
  expect replay.state() == (81, true)
  replay.step(-1)
  expect replay.state() == (80, true)
}
