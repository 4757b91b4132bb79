// Which frame of a replay is showing, and whether it's playing. Frame N is the leg's tick N.
import ./incident { Incident }

// The ticks that are shown before an incident, and after it.
const margin = 20

// What a player can ask of a replay.
pub type ReplayControl = hold_or_resume | step_back | step_on

pub type Replay {
  pub readonly first: Size,
  pub readonly last: Size,
  // How many times as long as a tick each frame is shown.
  pub readonly slowdown: Size,
  pub readonly frame: Size,
  pub readonly is_held: Bool,
}
  claim @first <= @frame <= @last
  claim if @frame == @last { @is_held }
  claim every method {
    @first == old @first and @last == old @last and @slowdown == old @slowdown
  }

fn Replay.new(first: Size, last: Size, slowdown: Size) -> Replay {
  require first <= last

  Replay { first, last, slowdown, frame: first, is_held: first == last }
}

pub fn Replay.of_leg(ticks: Size) -> Replay {
  require ticks > 0

  Replay(0, ticks - 1, slowdown: 1)
}

// The incident was in a leg of so many ticks.
pub fn Replay.of_incident(incident: Incident, ticks: Size) -> Replay {
  require incident.first_tick <= incident.last_tick < ticks

  first = max(incident.first_tick - margin, 0)
  Replay(first, min(incident.last_tick + margin, ticks - 1), slowdown: 4)
}

pub fn Replay.advance(edit self) {
  if not @is_held { @play_from(@frame + 1) }
}

pub fn Replay.hold(edit self) { @is_held = true }

pub fn Replay.steer(edit self, control: ReplayControl) {
  match control {
    :hold_or_resume => @hold_or_resume()
    :step_back => @step(-1)
    :step_on => @step(1)
  }
}

// From the last frame, it starts again.
fn Replay.hold_or_resume(edit self) {
  if not @is_held { return @hold() }
  @play_from(if @frame == @last { @first } else { @frame })
}

fn Replay.step(edit self, frames: Int) {
  @hold()
  @frame = (@frame + frames).clamp(@first, @last)
}

fn Replay.play_from(edit self, frame: Size) {
  require @first <= frame <= @last

  @frame = frame
  @is_held = frame == @last
}
