// What each key does on each screen.
import extra/term_ui as ui
import extra/tui { Key }
import ./app { App, Game, Opponent }
import ./child { Move }
import ./replay { ReplayControl }
import ./review { ListControl }
import ./sides { Side }
import ./trip { Trip }

// Each child leans with the key that points at their sibling. A terminal doesn't report a key's
// release, and repeats only one held key, so a move lasts until the next one.
table move_for(key: Key) -> (Side, Move)? {
  :char('d')           => (:left, :lean)
  :char('s')           => (:left, :brace)
  :char('a')           => (:left, :retreat)
  :char('w')           => (:left, :sit)
  :left or :char('j')  => (:right, :lean)
  :down or :char('k')  => (:right, :brace)
  :right or :char('l') => (:right, :retreat)
  :up or :char('i')    => (:right, :sit)
  else                 => none
}

table opponent_for(key: Key) -> Opponent? {
  :char('1') => :computer(:dozy)
  :char('2') => :computer(:sly)
  :char('3') => :computer(:ruthless)
  :char('4') => :friend
  else       => none
}

table list_control_for(key: Key) -> ListControl? {
  :up or :char('w')   => :up
  :down or :char('s') => :down
  :enter              => :play
  else                => none
}

table replay_control_for(key: Key) -> ReplayControl? {
  :char(' ')           => :hold_or_resume
  :left or :char('a')  => :step_back
  :right or :char('d') => :step_on
  else                 => none
}

pub fn listen(edit app: App) {
  ui.intercept_keys(event => {
    :key(key, :plain | :shift) = event else return false
    press(edit app, without_caps_lock(key))
    true
  })
}

fn without_caps_lock(key: Key) -> Key {
  if key is :char(char) { :char(char.lower_ascii()) } else { key }
}

// Q is beside the left child's keys, and repeats when it's held, so it takes another key to quit a
// trip.
fn press(edit app: App, key: Key) {
  spec phase = (old app).phase()

  // Apart from Ctrl-C, this is the whole rule for quitting. There's no trip to lose on the title or
  // at Grandma's, as `App.phase` claims.
  claim (ui.quit called) == match phase {
    :title | :arrived => key == :char('q')
    :asking_to_quit => key == :char('y')
    else => false
  }

  // Only N or Esc takes the question away.
  claim if phase is :asking_to_quit {
    if key is :char('n') | :escape { app.phase() is :paused } else { app == old app }
  }

  // An unfinished trip is changed only by a player's move on the road, by M in a pause and by Enter
  // at a stop. So pausing and resuming leave it and the computer just as they were.
  claim if (old app).game is some(before) and not before.trip.is_over() {
    match (phase, key) {
      (:driving, _) => app.game?.trip == trip_after(before, key) and app.game?.rival == before.rival
      (:paused, :char('m')) => app.game is none
      (:resting, :enter) => app.game?.trip.treats == before.trip.treats
      else => app.game?.trip == before.trip and app.game?.rival == before.rival
    }
  }

  // Q changes no trip, finished or not.
  claim if key == :char('q') { app.game?.trip == (old app).game?.trip }

  // Off the road, the children's keys do nothing but steer a review that's open, so mashing them
  // can't skip a stop or end a trip.
  claim if move_for(key) is not none and phase is not :driving | :listing | :replaying {
    app == old app
  }

  // R opens the list at a stop, and does nothing anywhere else.
  claim if key == :char('r') {
    if phase is :resting | :arrived { app.phase() is :listing } else { app == old app }
  }

  // Looking back changes nothing, whatever is pressed there.
  claim if key == :char('r') or phase is :listing | :replaying {
    app.differs_only_in_review(old app)
  }

  match (app.phase(), key) {
    (:title | :arrived, :char('q')) | (:asking_to_quit, :char('y')) => ui.quit()
    (:paused, :char('q')) => app.pause(:quit_question)
    (:asking_to_quit, :char('n') | :escape) => app.pause()
    (:asking_to_quit, _) => {}
    (:title, _) => if opponent_for(key) is some(opponent) { app.start(opponent) }
    (:listing | :replaying, :char('q') | :escape) => app.go_back()
    (:listing, _) => if list_control_for(key) is some(control) { app.steer_list(control) }
    (:replaying, _) => if replay_control_for(key) is some(control) { app.steer_replay(control) }
    (:resting | :arrived, :char('r')) => app.look_back()
    (:driving | :resting, :char('p' | 'q') | :escape) => app.pause()
    (:driving, _) => if move_for(key) is some((side, move)) { app.choose(side, move) }
    (:paused, :char('p') | :escape) | (_, :enter) => app.go_on()
    (:paused | :arrived, :char('m')) => app.leave_game()
    else => {}
  }
}

// On the road, a child's key makes that child's move, unless the computer plays them. Any other key
// leaves the trip alone.
spec fn trip_after(game: Game, key: Key) -> Trip {
  if move_for(key) is some((side, move)) and game.rival?.side != side {
    game.trip.after_move(side, move)
  } else {
    game.trip
  }
}
