import ./road { Sharpness }
import ./seating { alone_at, crowded, straining }

const left_bend = Stretch.bend(:left, :sharp)

fn Cabin.ride(edit self, stretch: Stretch, ticks: Size, gaze: Gaze = :road) {
  for _ in 0..ticks { self = @after(stretch, gaze) }
}

test "a lean into an empty seat wins a strip every five ticks of a sharp bend" {
  var cabin = Cabin()
  cabin.choose(:left, :lean)
  cabin.ride(left_bend, 10)
  expect cabin.seat.reach == Pair { left: 300, right: 0 }
  expect cabin.territory == Pair { left: 11, right: 0 }
}

test "a lean pushes back a sibling who sits, but not one who braces" {
  for (move, reach) in [(Move.sit, 1400), (Move.brace, 1200)] {
    var cabin = crowded()
    cabin.choose(:left, :lean)
    cabin.choose(:right, move)
    cabin.ride(left_bend, 10)
    expect cabin.seat.reach.left == reach
  }
}

test "a lean keeps the last strip from a sibling who only sits" {
  side = each(Side.all)
  var cabin = alone_at(side, 2400)
  cabin.choose(side, :lean)
  cabin.ride(:braking, 20)
  expect cabin.territory.of(side) == 16 * 20
}

test "equal leans move nothing at the end of the seat, and so aren't noticed" {
  start = alone_at(each(Side.all), 2400)
  var cabin = copy start
  for side in Side.all { cabin.choose(side, :lean) }
  cabin.ride(:straight, 20, :mirror)
  expect cabin.blame == Pair { left: 0, right: 0 } and cabin.seat == start.seat
}

test "children who sit on a straight settle back toward their own seats" {
  var cabin = crowded()
  cabin.ride(:straight, 50)
  expect cabin.seat.reach == Pair { left: 1050, right: 1050 }
}

fn blame_for_leaning(stretch: Stretch) -> Size {
  var cabin = Cabin()
  cabin.choose(:left, :lean)
  cabin.ride(stretch, 8, :mirror)
  cabin.blame.left
}

test "a sharp bend or braking excuses a whole lean, a gentle bend half, and a straight none" {
  expect blame_for_leaning(each(left_bend, Stretch.bend(:left, :hairpin), Stretch.braking)) == 0
  expect blame_for_leaning(:bend(:left, :gentle)) == 40
  expect blame_for_leaning(:straight) == 80
}

test "half a second of shoving in plain sight earns one scolding, and is sent back" {
  var cabin = Cabin()
  cabin.choose(:left, :lean)
  cabin.ride(:straight, 9, :mirror)
  expect cabin.scoldings(:left) == 0
  cabin.ride(:straight, 1, :mirror)
  expect cabin.scoldings(:left) == 1 and cabin.children.left.stance is :scolded

  cabin.choose(:left, :lean)
  cabin.ride(:straight, 30, :mirror)
  expect cabin.blame == Pair { left: 100, right: 0 } and cabin.seat.reach.left == 0
  expect cabin.children.left.stance is :sitting
}

test "a shove that moves nothing isn't noticed" {
  var cabin = crowded()
  cabin.choose(:left, :lean)
  cabin.choose(:right, each(Move.lean, Move.brace))
  cabin.ride(:straight, 30, :mirror)
  expect cabin.blame == Pair { left: 0, right: 0 }
}

test "a retreat from a brace topples the leaner further than even a hairpin explains" {
  var cabin = straining(6)
  cabin.choose(:right, :retreat)
  cabin.ride(:bend(:left, each(Sharpness.all)), 9, :mirror)
  expect cabin.scoldings(:left) == 1 and cabin.blame.right == 0
}

// The car alone would have left the child at the edge of their own seat in both ticks.
test "a cornered child isn't blamed for a slide that there was no room for" {
  hairpin = Stretch.bend(:left, :hairpin)
  var cabin = alone_at(:left, 2400)
  cabin.choose(:left, :brace)
  cabin.choose(:right, :lean)
  cabin.ride(:straight, 6)
  cabin.choose(:left, :retreat)
  cabin.ride(hairpin, 2, :mirror)
  expect cabin.seat.reach.right == 17 and cabin.blame.right == 17
  cabin.ride(hairpin, 1, :mirror)
  expect cabin.seat.reach.right == 34 and cabin.blame.right == 17 + 34
}

test "a topple that nobody sees wins ground, and costs puff" {
  var cabin = straining(6)
  cabin.choose(:right, :retreat)
  cabin.ride(left_bend, 9)
  expect cabin.blame.left == 0 and cabin.seat.reach.left == 1750
  expect cabin.children.left.puff == 90
}

test "a topple that takes the last of a child's puff leaves them winded" {
  var cabin = straining(60)
  cabin.choose(:right, :retreat)
  cabin.ride(left_bend, 9)
  expect cabin.children.left.puff == 0
  for _ in 0..30 {
    cabin.choose(:left, :lean)
    expect cabin.children.left.stance == :winded
    cabin.ride(left_bend, 1)
  }

  expect cabin.children.left.stance == :sitting
}

test "a retreat topples nobody if it comes too soon" {
  var cabin = straining(5)
  cabin.choose(:right, :retreat)
  cabin.ride(left_bend, 9, :mirror)
  expect cabin.children.left.stance is :leaning and cabin.blame.left == 0
}

test "a break in the leaning starts the count toward losing balance again" {
  var cabin = straining(5)
  cabin.choose(:left, :brace)
  cabin.ride(left_bend, 1)
  cabin.choose(:left, :lean)
  cabin.ride(left_bend, 5)
  expect not cabin.children.left.is_off_balance()
  cabin.ride(left_bend, 1)
  expect cabin.children.left.is_off_balance()
}

test "a child who stops leaning in time keeps their balance" {
  var cabin = straining(20)
  cabin.choose(:right, :retreat)
  cabin.choose(:left, each(Move.sit, Move.brace, Move.retreat))
  cabin.ride(left_bend, 9, :mirror)
  expect cabin.blame.left == 0
}
