// Holds up the built program in the two ways that a ui.Session can only imitate.
import tasks
import ./player { Player }

// The car is about 24 ticks in, and Ada is leaning into a look that would get her scolded.
fn leaning_before_a_look() -> Player {
  var player = Player()
  player.wait_for("a friend")
  player.press("4")
  player.wait_for("in 1.")
  player.press("d")
  player
}

fn expect_a_pause_in_time(edit player: Player) {
  player.wait_for("PAUSED")
  if player.text().count("scoldings 0") != 2 { panic("it paused too late: {player.text()}") }
  player.quit_from_pause()
}

fn main() {
  var stopped = leaning_before_a_look()
  stopped.signal(:stop)
  _ = tasks.sleep(3s)
  stopped.signal(:cont)
  expect_a_pause_in_time(edit stopped)

  var frozen = leaning_before_a_look()
  _ = tasks.sleep(20s)
  expect_a_pause_in_time(edit frozen)
}
