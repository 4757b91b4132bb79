// Puts each of the game's screens together from its parts.
import colors { ColorSupport }
import extra/tui { Frame }
import ./app { App }
import ./back_seat
import ./cabin { Cabin }
import ./cards
import ./layout { column_of, header_row, keys_row, screen_columns, screen_rows }
import ./leg { Leg }
import ./mirror
import ./paint { color_of, ink }
import ./review { Review }
import ./review_screens
import ./rival { Rival }
import ./road { Route }
import ./sides { Pair, Side }
import ./trip { Trip }
import ./windshield

// The header has the leg's name, a bar of how much of it has been driven, and the offer to pause.
const leg_name_column = 2
const progress_column = 22
const progress_cells = 36
const pause_offer_column = 71

pub fn picture(app: App, palette: ColorSupport) -> Frame {
  var frame = Frame.new((screen_columns, screen_rows))
  paint.fill_rows(edit frame, 0, screen_rows, paint.black)

  // The title has no trip to show, and a replay shows it as it was earlier.
  phase = app.phase()
  if phase is not :title | :replaying { draw_standings(edit frame, trip_in(app), palette) }

  match phase {
    :title => draw_title(edit frame, palette)
    :driving => draw_road(edit frame, trip_in(app).leg)
    :paused => cards.draw_pause(edit frame)
    :asking_to_quit => cards.draw_quit_question(edit frame)
    :resting | :arrived => cards.draw_rest_stop(edit frame, trip_in(app))
    :listing => review_screens.draw_list(edit frame, review_in(app))
    :replaying => draw_replay(edit frame, trip_in(app), review_in(app), palette)
  }

  if phase is :driving | :resting {
    frame.put(pause_offer_column, header_row, "P pause", ink(paint.gray))
  }

  if phase is not :listing | :replaying { draw_keys(edit frame, app.game?.rival) }
  frame
}

fn trip_in(app: App) -> read Trip { app.game?.trip else panic("only the title has no trip") }

fn review_in(app: App) -> read Review { app.game?.review else panic("no review is open") }

fn draw_title(edit frame: Frame, palette: ColorSupport) {
  back_seat.draw(edit frame, Cabin(), palette)
  cards.draw_title(edit frame)
}

fn draw_standings(edit frame: Frame, trip: Trip, palette: ColorSupport) {
  draw_header(edit frame, trip.leg, trip.leg.tick)
  draw_cabin(edit frame, trip.leg.cabin, trip.treats, palette)
}

fn draw_road(edit frame: Frame, leg: Leg) {
  windshield.draw(edit frame, leg, leg.tick)
  mirror.draw(edit frame, leg.gaze(), leg.cabin)
}

// The stop has been paid by now, so the gauges show the treats that were brought to it.
fn draw_replay(edit frame: Frame, trip: Trip, review: Review, palette: ColorSupport) {
  replay = review.replay else panic("no replay is open")
  accounts = trip.stop else panic("a leg is only replayed at its stop")
  driven = trip.leg.past[replay.frame]
  draw_header(edit frame, trip.leg, replay.frame)
  brought = Pair { left: accounts.left.brought, right: accounts.right.brought }
  draw_cabin(edit frame, driven.cabin, brought, palette)

  windshield.draw(edit frame, trip.leg, replay.frame)
  mirror.draw(edit frame, driven.gaze, driven.cabin)
  review_screens.mark_replay(edit frame, replay, driven.figures)
}

fn draw_cabin(edit frame: Frame, cabin: Cabin, treats: Pair<Size>, palette: ColorSupport) {
  back_seat.draw(edit frame, cabin, palette)
  for side in Side.all {
    back_seat.draw_gauges(edit frame, side, cabin, treats.of(side))
  }
}

fn draw_header(edit frame: Frame, leg: Leg, tick: Size) {
  name = "{Int(leg.route) + 1}/{Route.all.size} {leg.route.title}"
  frame.put(leg_name_column, header_row, name, ink(paint.white))
  driven = (tick, leg.road.length())
  paint.put_bar(edit frame, progress_column, header_row, progress_cells, driven, paint.gray)
  frame.put(progress_column + progress_cells + 1, header_row, "stop", ink(paint.gray))
}

fn draw_keys(edit frame: Frame, computer: Rival?) {
  frame.put(column_of(:left), keys_row, "D lean  S brace  A retreat  W sit", ink(color_of(:left)))
  right = if computer is some(rival) {
    "the {rival.level.name} computer"
  } else {
    "← lean  ↓ brace  → retreat  ↑ sit"
  }

  frame.put(column_of(:right), keys_row, right, ink(color_of(:right)))
}
