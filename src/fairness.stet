// The proof that neither seat is the better one: if the children swap places and the road is
// reflected, they do exactly as well as before. Nor does the computer know more than a player.
import ./cabin { Cabin }
import ./child { Move }
import ./leg { Leg }
import ./parent { Gaze }
import ./rival { Rival }
import ./road { Stretch, sight_ticks }
import ./sides { Side }

spec fn are_swapped(a: Cabin, b: Cabin) -> Bool { is_in_place_of(a, b) and is_in_place_of(b, a) }

// Whether the left child of one cabin is just like the right child of the other.
spec fn is_in_place_of(a: Cabin, b: Cabin) -> Bool {
  a.seat.reach.left == b.seat.reach.right
    and identical(a.children.left, b.children.right)
    and a.territory.left == b.territory.right
    and a.blame.left == b.blame.right
}

spec fn reflected(stretch: Stretch) -> Stretch {
  if stretch is :bend(turn, sharpness) { :bend(turn.other(), sharpness) } else { stretch }
}

pub proof fn a_tick_favors_neither_side(a: Cabin, b: Cabin, stretch: Stretch, gaze: Gaze) {
  require are_swapped(a, b)

  claim if a.after(stretch, gaze) returns next_a {
    if b.after(reflected(stretch), gaze) returns next_b { are_swapped(next_a, next_b) }
  }
}

pub proof fn the_start_favors_neither_side() { claim are_swapped(Cabin(), Cabin()) }

// A claim can't make a call that edits its argument, so this one is made in code.
pub fn a_move_favors_neither_side(
  edit a: Cabin,
  edit b: Cabin,
  side: Side,
  move: Move,
) -> ProofOnly<Bool> {
  proved require are_swapped(a, b)

  claim result

  a.choose(side, move)
  b.choose(side.other(), move)
  proof_only(are_swapped(a, b))
}

// Two legs that a player can't tell apart. The parent's later glances may differ in any way, and so
// may the road beyond the horizon.
spec fn look_alike(a: Leg, b: Leg) -> Bool {
  a.route == b.route
    and a.tick == b.tick
    and a.cabin == b.cabin
    and a.gaze() == b.gaze()
    and every ticks in 0..=sight_ticks { a.ahead(ticks) == b.ahead(ticks) }
}

// It makes the same move in both, and remembers nothing that would tell them apart later.
pub proof fn the_computer_sees_nothing_coming(rival: Rival, a: Leg, b: Leg) {
  require look_alike(a, b)

  claim identical(rival.after_play(a), rival.after_play(b))
}
