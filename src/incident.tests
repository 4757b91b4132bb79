import random
import ./cabin { Cabin }
import ./child { Move }
import ./leg { Leg }
import ./road { Route }
import ./screen { Screen, lean_in_a_look, three_leans, ben_topples, ada_topples }

fn incidents_after(keys: [(Size, Str)]) -> List<Incident> {
  incidents_in(Screen.at_first_stop(keys).trip().leg.past)
}

// Who it was, the first and last blamed ticks, and the figures.
fn Incident.summary(self) -> (Side, Int, Int, [Int; 4]) {
  Figures { moved, car, blame, scoldings } = @figures
  (@side, @first_tick, @last_tick, [moved, car, blame, scoldings])
}

test "children who only sit have no incidents" { expect incidents_after([]).is_empty() }

test "a lean through a look is one incident, on the road where it began" {
  [incident] = incidents_after(lean_in_a_look) else panic("there should be one")
  expect incident.summary() == (:left, 51, 61, [130, 30, 100, 1])
  expect incident.stretch is :straight and not incident.has_toppled
}

test "each look and each child has one incident, and Ada is first in a tie" {
  expect incidents_after(three_leans).map(incident => incident.summary()) == [
    (:left, 201, 212, [60, 0, 60, 0]),
    (:right, 201, 203, [30, 0, 30, 0]),
    (:left, 454, 457, [40, 0, 40, 1]),
  ]
}

test "a topple counts only until the look ends" {
  [incident] = incidents_after(ben_topples) else panic("there should be one")
  expect incident.summary() == (:right, 501, 502, [130, 60, 70, 0]) and incident.has_toppled
}

test "a topple against a bend is blamed for the car's steps as well" {
  [incident] = incidents_after(ada_topples) else panic("there should be one")
  expect incident.figures == Figures { moved: 70, car: -30, blame: 100, scoldings: 1 }
  expect incident.side is :left and incident.has_toppled
}

// A tick as it's seen from outside the leg, for the model.
data Seen { tick: Size, look: Size, stretch: Stretch, before: Cabin, after: Cabin }

// Drives a leg with random moves. The children spring every trap, and in some legs they're restless
// enough to be scolded twice in one look.
fn drive(edit leg: Leg, edit rng: random.Rng) -> List<Seen> {
  moves: [Move] = [:lean, :lean, :lean, :lean, :sit, :brace, :brace]
  restlessness = if rng.chance(0.5) { 0.06 } else { 0.4 }
  var seen = List<Seen>(), look = 0
  while not leg.is_over() {
    for side in Side.all {
      if rng.chance(restlessness) { leg.choose(side, moves[rng.below(moves.size)]) }
      if leg.cabin.children.of(side.other()).is_off_balance() { leg.choose(side, :retreat) }
    }

    (tick, gaze, stretch, before) = (leg.tick, leg.gaze(), leg.ahead(0), leg.cabin)
    leg.advance()
    seen.push(Seen { tick, look, stretch, before, after: leg.cabin })
    if gaze is :mirror and leg.gaze() is not :mirror { look += 1 }
  }

  seen
}

// The slow, plain way: take each look and each child in turn, and sort afterward.
fn model(seen: [Seen]) -> List<Incident> {
  var incidents = List<Incident>()
  for look in seen.chunks_by(one => one.look) {
    for side in Side.all {
      blamed = look.filter(one => one.after.blame.of(side) > one.before.blame.of(side))
      if blamed.is_empty() { continue }
      incidents.push(Incident {
        side,
        first_tick: blamed[0].tick,
        last_tick: blamed[blamed.size - 1].tick,
        stretch: blamed[0].stretch,
        has_toppled: blamed.any(one => one.before.children.of(side).stance is :toppling),
        figures: Figures {
          moved: blamed.sum(one => one.after.seat.reach.of(side) - one.before.seat.reach.of(side)),
          car: blamed.sum(one => {
            start = one.before.seat.reach.of(side)
            one.stretch.slide(side).clamp(-start, 2400 - start)
          }),
          blame: blamed.sum(one => one.after.blame.of(side) - one.before.blame.of(side)),
          scoldings: blamed.sum(one => one.after.scoldings(side) - one.before.scoldings(side)),
        },
      })
    }
  }

  incidents.sorted_by(incident => (incident.first_tick, Int(incident.side)))
}

test "the incidents match a plain model, and explain all of the blame" (route: Route, seed: Int) {
  var rng = random.new(seed), leg = Leg(route, edit rng)
  seen = drive(edit leg, edit rng)
  incidents = incidents_in(leg.past)
  expect incidents == model(seen)
  for side in Side.all {
    own = incidents.filter(incident => incident.side == side).map(incident => incident.figures)
    expect own.sum(figures => figures.blame) == leg.cabin.blame.of(side)
    expect own.sum(figures => figures.scoldings) == leg.cabin.scoldings(side)
    expect own.all(figures => figures.blame == figures.moved - figures.car)
  }
}

test "the model's legs have incidents of every kind" {
  var rng = random.new(1), incidents = List<Incident>()
  for _ in 0..60 {
    var leg = Leg(:pass, edit rng)
    incidents.append(model(drive(edit leg, edit rng)))
  }

  expect incidents.any(incident => incident.has_toppled and incident.figures.car < 0)
  expect incidents.any(incident => not incident.has_toppled and incident.figures.scoldings == 0)
  expect incidents.any(incident => incident.figures.scoldings == 2)
}
