import random

// The parent's gaze in each tick of a leg.
fn gazes_on(route: Route, seed: Int) -> List<Gaze> {
  var rng = random.new(seed), leg = Leg(route, edit rng), gazes = List<Gaze>()
  while not leg.is_over() {
    gazes.push(leg.gaze())
    leg.advance()
  }

  gazes
}

test "the parent never leaves the children alone for over five seconds" (route: Route, seed: Int) {
  for run in gazes_on(route, seed).chunks_by(gaze => gaze) { expect run.size <= 100 }
}

// The longest warning, and how many of each thousand ticks are watched, over ten legs.
fn suspicion_on(route: Route) -> (Size, Size) {
  var gazes = List<Gaze>()
  for seed in 0..10 { gazes.append(gazes_on(route, seed)) }
  warnings = gazes.chunks_by(gaze => gaze).filter(run => run[0] is :lifting).map(run => run.size)
  (warnings.max() else 0, 1000 * gazes.count(gaze => gaze is :mirror) / gazes.size)
}

test "later legs have shorter warnings and more glances" {
  [orchard, gorge, pass] = Route.all.map(route => suspicion_on(route)) else panic("there are three")
  expect orchard.0 > gorge.0 > pass.0
  expect orchard.1 < gorge.1 < pass.1
}
