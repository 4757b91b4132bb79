// Helpers that play the game with no terminal, and read its screen as a player would.
import colors { ColorSupport }
import random
import extra/term_ui as ui
import extra/tui { Color, Frame }
import ./app { App }
import ./child { Move }
import ./road { Route }
import ./sides { Side }
import ./trip { Trip }
import ./view

pub const up = "\x1b[A"
pub const down = "\x1b[B"
pub const right = "\x1b[C"
pub const left = "\x1b[D"
pub const escape = "\x1b"

// The game on a terminal of its own.
pub data Screen { app: App, session: ui.Session, palette: ColorSupport }

// By default, it starts a game between friends.
pub fn Screen.new(
  keys: Str = "4",
  size: (Int, Int) = (80, 24),
  seed: Int = 1,
  palette: ColorSupport = :ansi256,
) -> Screen {
  var screen = Screen { app: App(seed), session: ui.Session.new(size), palette }
  screen.press(keys)
  screen
}

pub fn Screen.trip(self) -> Trip { @app.game?.trip else panic("there's no game") }

// This skips the drawing, to save time.
pub fn Screen.drive_to_stop(edit self) {
  while @app.phase() is :driving { @app.advance() }
}

// Drives with no moves as far as a leg's stop, pressing Enter at any before it.
pub fn Screen.drive_through(edit self, route: Route) {
  for _ in Int(@trip().leg.route)..Int(route) {
    @drive_to_stop()
    @press("\r")
  }

  @drive_to_stop()
}

// Scripts for the first leg of seed 21. Each gives keys, and the tick that they act in.
pub const lean_in_a_look: [(Size, Str)] = [(51, "d")]

pub const three_leans: [(Size, Str)] = [
  (201, "jd"),
  (204, "wi"),
  (210, "d"),
  (213, "w"),
  (454, "d"),
]

pub const ben_topples: [(Size, Str)] = [
  (222, "d"),
  (276, "w"),
  (388, "d"),
  (440, "w"),
  (475, "j"),
  (490, "s"),
  (500, "a"),
  (527, "i"),
]

pub const ada_topples: [(Size, Str)] = [
  (133, "j"),
  (200, "i"),
  (222, "d"),
  (276, "w"),
  (280, "d"),
  (312, "k"),
  (325, "l"),
]

// Goes on with a script until so many ticks of the leg have been driven.
pub fn Screen.drive_until(edit self, ticks: Size, script: [(Size, Str)]) {
  for now in @trip().leg.tick..ticks {
    for (tick, keys) in script {
      if tick == now { @press(keys) }
    }

    @app.advance()
  }
}

pub fn Screen.drive_by_script(edit self, script: [(Size, Str)]) {
  @drive_until(@trip().leg.road.length(), script)
}

pub fn Screen.at_first_stop(script: [(Size, Str)]) -> Screen {
  var screen = Screen(seed: 21)
  screen.drive_by_script(script)
  screen
}

pub fn Screen.at_grandmas(opponent_key: Str) -> Screen {
  var screen = Screen(opponent_key)
  screen.drive_through(:pass)
  screen
}

// Drives a trip with no keys as far as a leg's stop, and holds that leg's replay on a frame.
pub fn Screen.at_replay_frame(route: Route, frame: Size, palette: ColorSupport) -> Screen {
  var screen = Screen(seed: 21, palette: palette)
  screen.drive_through(route)
  screen.press("r\r")
  for _ in 0..frame { screen.app.steer_replay(:step_on) }
  screen
}

fn Screen.frame(edit self) -> Frame {
  edit app = @app
  palette = @palette
  @session.render((edit provider) => with ui.View = edit provider { view.show(edit app, palette) })
}

pub fn Screen.text(edit self) -> Text { @frame().text() }

pub fn Screen.press(edit self, keys: Str) {
  @session.send_keys(keys)
  _ = @text()
}

// The real event loop draws as soon as it's resized, and that's when the view learns its new size.
pub fn Screen.resize(edit self, size: (Int, Int)) {
  @session.resize(size)
  _ = @text()
}

pub fn Screen.wait(edit self, ticks: Size) {
  for _ in 0..ticks {
    @session.advance(50ms)
    _ = @text()
  }
}

// Lets time pass while the game can't run, as if its terminal or its process were stopped.
pub fn Screen.hold_up(edit self, time: Duration) {
  @session.advance(time)
  _ = @text()
}

// Now and then, it makes a move for Ada, or for Ben if he's a friend.
pub fn Screen.move_at_random(edit self, edit rng: random.Rng) {
  moves: [Move] = [:lean, :lean, :lean, :sit, :brace, :retreat]
  for side in Side.all {
    if rng.chance(0.06) { @app.choose(side, moves[rng.below(moves.size)]) }
  }
}

// Plays a whole trip between friends who move at random. It shows `check` the screen about twice a
// second, and at each rest stop.
pub fn watch_a_trip(seed: Int, palette: ColorSupport = :ansi256, check: fn(Trip, Picture)) {
  var screen = Screen(seed: seed, palette: palette), rng = random.new(seed)
  while not screen.trip().is_over() {
    screen.app.go_on()
    screen.move_at_random(edit rng)
    screen.app.advance()
    trip = screen.trip()
    if trip.leg.tick % 11 == 0 or trip.stop is not none { check(trip, screen.picture()) }
  }
}

pub data Cell { char: Char, color: Color, background: Color }
pub data Picture { rows: List<List<Cell>> }

pub fn Screen.picture(edit self) -> Picture { Picture.of(@frame()) }

pub fn Picture.of(frame: Frame) -> Picture {
  Picture {
    rows: frame.runs().map(runs => runs.flat_map(run => run.text.char_list()
      .map(char => Cell { char, color: run.style.color, background: run.style.background }))),
  }
}

// The words in some columns of a row, with one space between them.
pub fn Picture.words(self, row: Size, from: Size = 0, to: Size = 80) -> Text {
  var text = ""
  for cell in @rows[row][from..to] { text.push_char(cell.char) }
  text.words().list().join(" ")
}

// The words on one child's half of a row.
pub fn Picture.half(self, side: Side, row: Size) -> Text {
  if side is :left { @words(row, 0, 40) } else { @words(row, 40, 80) }
}

pub fn Picture.half_rows(self, side: Side, top: Size, count: Size) -> List<Text> {
  List.filled_by(count, line => @half(side, top + line))
}

// What a player would call a color.
pub type Hue = gray | red | orange | yellow | blue | other

// The terminal's colors 16 to 231 are a cube with six levels of red, green and blue.
pub fn hue_of(color: Color) -> Hue {
  :numbered(number) = color else return :other
  if number >= 232 { return :gray }
  if number < 16 { return :other }
  (red, green, blue) = ((number - 16) / 36, (number - 16) / 6 % 6, (number - 16) % 6)
  if red > green and green == blue { return :red }
  if red > green > blue { return :orange }
  if red == green and green > blue { return :yellow }
  if blue > green > red { :blue } else { :other }
}

pub fn hue_for(child: Side) -> Hue {
  if child is :left { :orange } else { :blue }
}

// The color that a terminal with only 16 shows instead, where 8 to 15 are the bright ones.
pub fn in_16_colors(color: Color) -> Color {
  codes = tui.format_runs([tui.Run { text: " ", style: tui.Style { background: color } }], :ansi16)
  match codes.trim_prefix("\x1b[0;").cut('m').0.to_int() {
    some(code) if 40 <= code <= 47 => :numbered(u8(code - 40))
    some(code) if 100 <= code <= 107 => :numbered(u8(code - 100 + 8))
    else => panic("{color} isn't sent as one of the 16")
  }
}

pub fn is_red_in_16_colors(color: Color) -> Bool { in_16_colors(color) is :numbered(1 | 9) }
