// These tests read the mirror off the screen, and compare it with where the parent is looking.
import ./screen { Hue, Picture, Screen, hue_of, is_red_in_16_colors, watch_a_trip }

table due_sign(gaze: Gaze) -> (Str, Hue) {
  :road    => ("eyes on the road", :gray)
  :lifting => ("hmm...?", :yellow)
  :mirror  => ("WATCHING", :red)
}

fn Picture.sign(self) -> (Text, Hue) { (@words(3, 28, 52), hue_of(@rows[3][28].background)) }

test "in every tick, the mirror shows the gaze that the tick is judged by" {
  var screen = Screen(), shown = List<Hue>(), looks = 0
  for _ in 0..400 {
    leg = screen.trip().leg
    picture = screen.picture()
    (caption, hue) = picture.sign()
    expect (caption[..], hue) == due_sign(leg.gaze())
    for column in [0, 78] {
      expect picture.words(15, column, column + 2) == if hue is :gray { "" } else { "!!" }
    }

    // This part believes only the screen. Red follows half a second of yellow, and blame needs red.
    if hue is :red and shown.last() != :red {
      expect shown.last_items(10) == List.filled(10, Hue.yellow)
      looks += 1
    }

    shown.push(hue)
    screen.session.send_keys("dj")
    screen.wait(1)
    if hue is not :red { expect screen.trip().leg.cabin.blame == leg.cabin.blame }
  }

  expect looks >= 2 and screen.trip().leg.cabin.blame.right > 0
}

test "the parent names just the children who are being scolded" {
  var named = List<Text>()
  watch_a_trip(15, (trip, picture) => {
    if trip.stop is not none { return }
    expect picture.sign().1 == due_sign(trip.leg.gaze()).1

    children = trip.leg.cabin.children
    due = match (children.left.stance, children.right.stance) {
      (:scolded, :scolded) => "\"Both"
      (:scolded, _) => "\"Ada,"
      (_, :scolded) => "\"Ben,"
      else => ""
    }

    expect picture.words(13, 2, 78).cut(' ').0 == due
    named.push_unique(due)
  })

  expect named.size == 4
}

test "the parent has four sayings, and then starts again" {
  script: [(Size, Str)] = [(51, "d"), (201, "d"), (363, "d"), (454, "d"), (750, "d")]
  var screen = Screen(seed: 21)
  for (ticks, words) in [
    (62, "Ada, I saw that. Back to your side!"),
    (211, "Ada, that was NOT the bend."),
    (373, "Ada, don't make me stop this car."),
    (464, "Ada, I have a mirror, you know."),
    (787, "Ada, I saw that. Back to your side!"),
  ] {
    screen.drive_until(ticks - 1, script)
    expect screen.picture().words(13, 2, 78) == ""
    screen.drive_until(ticks, script)
    expect screen.picture().words(13, 2, 78) == "\"{words}\""
  }

  screen.drive_to_stop()
  stop = screen.picture()
  expect stop.words(4) == "territory 389 territory 383"
  expect stop.half(:left, 7) == "5 scoldings -2" and stop.half(:left, 8) == "treats 0"
}

test "in 16 colors, the mirror's glass and rim are red only in a look" {
  gaze = each(Gaze.all)
  var frame = Frame.new((80, 24))
  draw(edit frame, gaze, Cabin())
  for run in frame.runs()[1..4].flat_map(runs => copy runs) {
    if run.style.background is :usual { continue }
    expect is_red_in_16_colors(run.style.background) == (gaze is :mirror)
  }
}
