// Going over a leg at its rest stop: the list of incidents, and the replay of the chosen row.
import ./incident { Incident, incidents_in }
import ./leg { Leg }
import ./replay { Replay, ReplayControl }
import ./sides { Side }

// What a player can ask of the list.
pub type ListControl = up | down | play

// Row 0 is the whole leg, and each incident has a row after that.
pub type Review {
  pub readonly incidents: List<Incident>,
  pub readonly ticks: Size,
  pub readonly row: Size = 0,
  pub readonly replay: Replay? = none,
}
  claim @row <= @incidents.size
  claim every method { @incidents == old @incidents and @ticks == old @ticks }

  // A replay has only frames that were driven.
  claim if @replay is some(replay) { replay.last < @ticks }

// Whether it covers the whole leg, and each child's incidents add up to their blame and scoldings.
pub spec fn Review.accounts_for(self, leg: Leg) -> Bool {
  @ticks == leg.past.size and every side: Side {
    incident.blame_in(@incidents, side) == leg.cabin.blame.of(side)
      and incident.scoldings_in(@incidents, side) == leg.cabin.blame.of(side) / 100
  }
}

pub fn Review.new(leg: Leg) -> Review {
  claim result.accounts_for(leg) and result.row == 0 and result.replay is none

  Review { incidents: incidents_in(leg.past), ticks: leg.tick }
}

pub fn Review.steer_list(edit self, control: ListControl) {
  match control {
    :up => if @row > 0 { @row -= 1 }
    :down => if @row < @incidents.size { @row += 1 }
    :play => @replay = @chosen_replay()
  }
}

fn Review.chosen_replay(self) -> Replay {
  if @row == 0 { Replay.of_leg(@ticks) } else { Replay.of_incident(@incidents[@row - 1], @ticks) }
}

pub fn Review.steer_replay(edit self, control: ReplayControl) {
  if edit @replay is some(replay) { replay.steer(control) }
}

pub fn Review.advance_replay(edit self) {
  if edit @replay is some(replay) { replay.advance() }
}

pub fn Review.hold_replay(edit self) {
  if edit @replay is some(replay) { replay.hold() }
}

pub fn Review.close_replay(edit self) { @replay = none }
