// What the parent saw in a leg: an incident for each look and each child who was blamed in it.
import ./past { Figures, PastTick }
import ./road { Stretch }
import ./sides { Side }

// All of this is about the blamed ticks alone. `stretch` is the road in the first of them.
pub data Incident {
  side: Side,
  first_tick: Size,
  last_tick: Size,
  stretch: Stretch,
  has_toppled: Bool = false,
  figures: Figures = Figures { moved: 0, car: 0, blame: 0, scoldings: 0 },
}

// They're in order of first blamed tick, with the left child first in a tie.
pub fn incidents_in(past: [PastTick]) -> List<Incident> {
  // None of a child's blame or scoldings is lost, counted twice or put down to their sibling.
  claim every side: Side { adds_up(result, past, side) }

  // Each incident has some blame, and is within the ticks that were driven.
  claim every incident in result {
    incident.first_tick <= incident.last_tick < past.size and incident.figures.blame > 0
  }

  var incidents = List<Incident>(), look_start = 0
  for tick, driven in past {
    if driven.gaze is not :mirror { look_start = tick + 1 }
    add_blame(edit incidents, :left, tick, driven, look_start)
    add_blame(edit incidents, :right, tick, driven, look_start)
  }

  incidents
}

spec fn adds_up(incidents: [Incident], past: [PastTick], side: Side) -> Bool {
  blame_in(incidents, side) == past.sum(driven => driven.figures.of(side).blame)
    and scoldings_in(incidents, side) == past.sum(driven => driven.figures.of(side).scoldings)
}

pub spec fn blame_in(incidents: [Incident], side: Side) -> Int {
  incidents.sum(incident => if incident.side == side { incident.figures.blame } else { 0 })
}

pub spec fn scoldings_in(incidents: [Incident], side: Side) -> Int {
  incidents.sum(incident => if incident.side == side { incident.figures.scoldings } else { 0 })
}

// If the child was blamed in this tick, adds it to their incident for the look.
fn add_blame(
  edit incidents: List<Incident>,
  side: Side,
  tick: Size,
  driven: PastTick,
  look_start: Size,
) {
  if driven.figures.of(side).blame == 0 { return }
  if incidents.find_where(other => other.side == side and other.first_tick >= look_start)
      is some(at) {
    incidents[at].include(tick, driven)
  } else {
    var incident = Incident { side, first_tick: tick, last_tick: tick, stretch: driven.stretch }
    incident.include(tick, driven)
    incidents.push(incident)
  }
}

fn Incident.include(edit self, tick: Size, driven: PastTick) {
  @last_tick = tick
  if driven.cabin.children.of(@side).stance is :toppling { @has_toppled = true }
  @figures = @figures.plus(driven.figures.of(@side))
}
