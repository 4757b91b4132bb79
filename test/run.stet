// Types into the built program, and checks what it draws.
//
// Keep this to starting, a key or two and quitting. Test whole screens with a ui.Session.
import ./player { Player }

fn main() {
  var player = Player()
  player.wait_for("a friend")
  player.press("4d")
  player.wait_for("Ada   leaning")
  player.wait_for("WATCHING")
  player.press("q")
  player.wait_for("PAUSED")
  player.quit_from_pause()
}
