import ./seating { straining }
import ./trip { Trip }

// A masher leans all the time. A timer leans on good bends, and on others while nobody's looking.
type Player = rival(Rival) | masher | timer

fn Player.play(edit self, leg: Leg, side: Side) -> Move? {
  if edit self is :rival(rival) { return rival.play(leg) }
  slide = leg.ahead(0).slide(side)
  can_sneak = slide >= 0 and leg.gaze() is :road and leg.cabin.children.of(side).puff > 60
  if self is :masher or slide >= 30 or can_sneak { :lean } else { :sit }
}

// How many of 40 trips the left player wins against a rival.
fn wins(player: Player, level: Level) -> Size {
  var won = 0
  for seed in 0..40 {
    var trip = Trip(u64(seed)), left = copy player, right = Rival(level, :right, u64(seed + 100))
    while not trip.is_over() {
      if trip.stop is not none { trip.drive_on() }
      left_move = left.play(trip.leg, :left)
      right_move = right.play(trip.leg)
      if left_move is some(move) { trip.choose(:left, move) }
      if right_move is some(move) { trip.choose(:right, move) }
      trip.advance()
    }

    if trip.leader() == :left { won += 1 }
  }

  won
}

test "leaning all the time loses to every rival" { expect wins(:masher, each(Level.all)) <= 4 }

test "good timing beats the dozy rival, but the others take more" {
  expect wins(:timer, :dozy) >= 28
  expect wins(:timer, each(Level.sly, Level.ruthless)) <= 12
}

test "each rival usually beats the one before" {
  expect wins(:rival(Rival(:sly, :left, 1)), :dozy) >= 32
  expect wins(:rival(Rival(:ruthless, :left, 1)), :sly) >= 22
}

test "equal rivals win about as often from either seat" {
  expect 12 <= wins(:rival(Rival(:sly, :left, 1)), :sly) <= 28
}

test "a rival's move lands a reaction time after it's chosen" {
  var rival = Rival(:ruthless, :right, 1)
  leg = Trip(1).leg
  moves = List.filled_by(5, _ => rival.play(leg))
  expect moves == [some(:sit), none, none, none, some(:lean)]
}

test "a rival who feints springs the trap only in a look or its warning" {
  bend = Stretch.bend(:left, :sharp)
  cabin = straining(6, :left, bend, :road)
  expect decide(:sly, :right, Sight { cabin, gaze: :mirror, coming: bend }) == :retreat
  expect decide(:sly, :right, Sight { cabin, gaze: :lifting, coming: bend }) == :retreat
  expect decide(:sly, :right, Sight { cabin, gaze: :road, coming: bend }) == :brace
  expect decide(:dozy, :right, Sight { cabin, gaze: :mirror, coming: bend }) == :brace
}
