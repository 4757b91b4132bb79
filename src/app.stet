// The state of the game. This module knows nothing about the terminal.
import random
import ./child { Move }
import ./leg { Leg }
import ./sides { Side }

pub type App { pub readonly leg: Leg }

pub fn App.new(seed: Int) -> App {
  var rng = random.new(seed)
  App { leg: Leg(:orchard, edit rng) }
}

pub fn App.choose(edit self, side: Side, move: Move) { @leg.choose(side, move) }

pub fn App.advance(edit self) {
  if not @leg.is_over() { @leg.advance() }
}
