// Which screen the game is on, and who's playing. This module knows nothing about the terminal.
import random { Rng }
import ./cabin { Cabin }
import ./child { Move }
import ./replay { ReplayControl }
import ./review { ListControl, Review }
import ./rival { Level, Rival }
import ./sides { Pair, Side }
import ./trip { Trip }

// A player's child is on the left, and this is who's on the right.
pub type Opponent = friend | computer(Level)

// A pause shows how to play, or else asks whether to quit.
pub type Pause = help | quit_question

pub type Game {
  pub readonly trip: Trip,
  pub readonly rival: Rival?,
  pub readonly pause: Pause? = none,
  // It's there while the players are going over the leg that they've just driven.
  pub readonly review: Review? = none,
}

// There's no game while the title is showing.
pub type App { pub readonly game: Game? = none, rng: Rng }
  // The computer never takes the player's child.
  claim if @game?.rival is some(rival) { rival.side is :right }

  // A review is only of a leg that's over, so none of its looks is still to come.
  claim if @game is some(game) and game.review is some(review) {
    game.trip.leg.is_over() and review.accounts_for(game.trip.leg)
  }

  // Until a game is left or replaced, it's only by a tick or by driving on that anyone gains or
  // loses anything.
  claim every method except [start, leave_game, go_on, advance] {
    if old @game is some(before) {
      @game is some(game) and game.trip.has_standings_of(before.trip)
    }
  }

// Which screen is showing. `listing` and `replaying` are the two screens of a review.
pub type Phase = title | driving | paused | asking_to_quit | resting | arrived | listing | replaying

pub fn App.new(seed: Int) -> App { App { rng: random.new(seed) } }

pub fn App.phase(self) -> Phase {
  // No unfinished trip is behind the title or Grandma's, and no finished one is on the road.
  claim if @game is some(game) and not game.trip.is_over() { result is not :title | :arrived }
  claim if result is :driving { @game is some(game) and not game.trip.is_over() }

  game = @game else return :title
  if game.pause is some(pause) {
    return if pause is :quit_question { :asking_to_quit } else { :paused }
  }

  if game.review is some(review) {
    return if review.replay is none { :listing } else { :replaying }
  }

  if game.trip.is_over() { return :arrived }
  if game.trip.stop is none { :driving } else { :resting }
}

// Both seeds are drawn for any opponent, so that the choice doesn't change the roads.
pub fn App.start(edit self, opponent: Opponent) {
  // The trip starts even, whoever the opponent is.
  claim @game is some(game)
    and game.trip.treats == Pair { left: 0, right: 0 }
    and game.trip.leg.cabin == Cabin()

  // The computer starts with a seed of its own, since the trip's would tell it every look.
  claim @game?.trip == Trip(next_two(old @rng).0)
  claim if opponent is :computer(level) {
    @game?.rival == Rival(level, :right, next_two(old @rng).1)
  }

  trip = Trip(@rng.next())
  rival_seed = @rng.next()
  rival: Rival? = if opponent is :computer(level) { Rival(level, :right, rival_seed) } else { none }
  @game = Game { trip, rival }
}

// For claims, as `Child.after_move` is.
fn next_two(rng: Rng) -> (u64, u64) {
  var next = copy rng
  (next.next(), next.next())
}

pub fn App.leave_game(edit self) { @game = none }

pub fn App.pause(edit self, pause: Pause = :help) {
  claim if old @game is some(before) { @game == Game { ..before, pause } }

  if edit @game is some(game) { game.pause = pause }
}

// Goes on from a pause or a rest stop, or starts a rematch.
pub fn App.go_on(edit self) {
  claim if old @game is some(before) {
    @game is some(game) and match (old self).phase() {
      :paused => game == Game { ..before, pause: none }
      :resting => game.trip.treats == before.trip.treats and game.trip.leg.cabin == Cabin()
      :arrived => game.trip.treats == Pair { left: 0, right: 0 } and game.trip.leg.cabin == Cabin()
      :title | :driving | :asking_to_quit | :listing | :replaying => game == before
    }
  }

  // In a rematch too, the computer's seed isn't the trip's.
  claim if (old self).phase() is :arrived and (old @game)?.rival is some(rival) {
    @game?.trip == Trip(next_two(old @rng).0)
      and @game?.rival == Rival(rival.level, :right, next_two(old @rng).1)
  }

  phase = @phase()
  edit game = @game else return
  match phase {
    :paused => game.pause = none
    :resting => game.trip.drive_on()
    :arrived => @start(if game.rival is some(rival) { :computer(rival.level) } else { :friend })
    :title | :driving | :asking_to_quit | :listing | :replaying => {}
  }
}

// Whether all else is the same, down to the random numbers behind the later legs, the computer's
// play and a rematch.
pub spec fn App.differs_only_in_review(self, before: App) -> Bool {
  identical(@rng, before.rng)
    and if before.game is some(earlier) {
      @game is some(game) and identical(game, Game { ..earlier, review: game.review })
    } else {
      @game is none
    }
}

// Opens the list of what the parent saw, if the car is at a stop.
pub fn App.look_back(edit self) {
  claim @differs_only_in_review(old self)
  claim if (old self).phase() is :resting | :arrived {
    @phase() is :listing
  } else {
    self == old self
  }

  if @phase() is :resting | :arrived and edit @game is some(game) {
    game.review = Review(game.trip.leg)
  }
}

pub fn App.steer_list(edit self, control: ListControl) {
  claim @differs_only_in_review(old self)

  if @phase() is not :listing { return }
  if edit @game is some(game) and edit game.review is some(review) { review.steer_list(control) }
}

pub fn App.steer_replay(edit self, control: ReplayControl) {
  claim @differs_only_in_review(old self)

  if edit @game is some(game) and edit game.review is some(review) { review.steer_replay(control) }
}

pub fn App.advance_replay(edit self) {
  claim @differs_only_in_review(old self)

  if edit @game is some(game) and edit game.review is some(review) { review.advance_replay() }
}

pub fn App.hold_replay(edit self) {
  claim @differs_only_in_review(old self)

  if edit @game is some(game) and edit game.review is some(review) { review.hold_replay() }
}

// Goes from a replay to the list, or from the list to the stop.
pub fn App.go_back(edit self) {
  claim @differs_only_in_review(old self)

  edit game = @game else return
  if edit game.review is some(review) and review.replay is not none {
    review.close_replay()
  } else {
    game.review = none
  }
}

// A player can't move the computer's child.
pub fn App.choose(edit self, side: Side, move: Move) {
  // While the car is moving, either player's move reaches the trip just as it was asked for.
  claim if old @game is some(before) {
    is_heeded = (old self).phase() is :driving and before.rival?.side != side
    trip = if is_heeded { before.trip.after_move(side, move) } else { before.trip }
    @game == Game { ..before, trip }
  }

  if @phase() is :driving and edit @game is some(game) and game.rival?.side != side {
    game.trip.choose(side, move)
  }
}

pub fn App.advance(edit self) {
  claim if (old self).phase() is not :driving { self == old self }
  claim if old @game is some(before) and before.pause is not none { self == old self }

  // The computer is shown the leg as it stands, and gets one move for its own child, as a player's
  // key would. Then the trip goes on by one tick.
  claim if (old self).phase() is :driving and old @game is some(before) {
    if before.rival is some(rival) {
      (next_rival, asked) = rival.after_play(before.trip.leg)
      trip = if asked is some(move) {
        before.trip.after_move(rival.side, move)
      } else {
        before.trip
      }

      @game == Game { ..before, trip: trip.after_tick(), rival: next_rival }
    } else {
      @game == Game { ..before, trip: before.trip.after_tick() }
    }
  }

  if @phase() is not :driving { return }
  edit game = @game else return
  if edit game.rival is some(rival) and rival.play(game.trip.leg) is some(move) {
    game.trip.choose(rival.side, move)
  }

  game.trip.advance()
}
