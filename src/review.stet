// Going over a leg at its rest stop: the list of incidents, and the replay of the chosen row.
import ./incident { Incident, incidents_in }
import ./leg { Leg }
import ./replay { Replay }
import ./sides { Side }

// The first three are for the list, and the others for a replay.
pub type Control = up | down | play | hold_or_resume | step_back | step_on | hold | advance

// Row 0 is the whole leg, and each incident has a row after that.
pub type Review {
  pub readonly incidents: List<Incident>,
  pub readonly ticks: Size,
  pub readonly row: Size = 0,
  pub readonly replay: Replay? = none,
}
  claim @row <= @incidents.size
  claim every method { @incidents == old @incidents and @ticks == old @ticks }

  // A replay has only frames that were driven.
  claim if @replay is some(replay) { replay.last < @ticks }

// Whether it covers the whole leg, and each child's incidents add up to their blame and scoldings.
pub spec fn Review.accounts_for(self, leg: Leg) -> Bool {
  @ticks == leg.past.size and every side: Side {
    incident.blame_in(@incidents, side) == leg.cabin.blame.of(side)
      and incident.scoldings_in(@incidents, side) == leg.cabin.blame.of(side) / 100
  }
}

pub fn Review.new(leg: Leg) -> Review {
  claim result.accounts_for(leg) and result.row == 0 and result.replay is none

  Review { incidents: incidents_in(leg.past), ticks: leg.tick }
}

pub fn Review.steer(edit self, control: Control) {
  if edit @replay is some(replay) {
    match control {
      :hold_or_resume => replay.hold_or_resume()
      :step_back => replay.step(-1)
      :step_on => replay.step(1)
      :hold => replay.hold()
      :advance => replay.advance()
      :up | :down | :play => {}
    }
  } else {
    match control {
      :up => if @row > 0 { @row -= 1 }
      :down => if @row < @incidents.size { @row += 1 }
      :play => @replay = @chosen_replay()
      :hold_or_resume | :step_back | :step_on | :hold | :advance => {}
    }
  }
}

fn Review.chosen_replay(self) -> Replay {
  if @row == 0 { Replay.of_leg(@ticks) } else { Replay.of_incident(@incidents[@row - 1], @ticks) }
}

pub fn Review.close_replay(edit self) { @replay = none }
