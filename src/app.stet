// The state of the game. This module knows nothing about the terminal.
import random
import ./road { Road }

pub type App { pub readonly road: Road, pub readonly tick: Size = 0 }

pub fn App.new(seed: Int) -> App {
  var rng = random.new(seed)
  App { road: Road(:orchard, edit rng) }
}

pub fn App.advance(edit self) {
  if @tick < @road.length() { @tick += 1 }
}
