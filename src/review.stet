// Going over a leg at its rest stop: the list of incidents, and the row that's chosen.
import ./incident { Incident, incidents_in }
import ./leg { Leg }

pub type Control = up | down

// Row 0 is the whole leg, and each incident has a row after that.
pub type Review { pub readonly incidents: List<Incident>, pub readonly row: Size = 0 }
  claim @row <= @incidents.size
  claim every method { @incidents == old @incidents }

pub fn Review.new(leg: Leg) -> Review { Review { incidents: incidents_in(leg.past) } }

pub fn Review.steer(edit self, control: Control) {
  match control {
    :up => if @row > 0 { @row -= 1 }
    :down => if @row < @incidents.size { @row += 1 }
  }
}
