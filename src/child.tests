fn child_after(move: Move, ticks: Size) -> Child {
  var child = Child()
  child.choose(move)
  child.wait(ticks)
  child
}

fn Child.wait(edit self, ticks: Size) {
  for _ in 0..ticks { @end_tick(is_against_brace: false) }
}

test "a lean goes furthest with a bend, and loses ground against one" {
  leaner = child_after(:lean, 0)
  expect [leaner.urge(30), leaner.urge(0), leaner.urge(-30)] == [30, 10, -10]
}

test "a braced child doesn't slide" (slide: Slide) {
  expect child_after(:brace, 0).urge(slide) == 0
}

test "a retreat goes backward on any road" (slide: Slide) {
  expect child_after(:retreat, 0).urge(slide) < 0
}

test "a retreat can't be cut short or drawn out" {
  var child = child_after(:retreat, 7)
  child.choose(each(Move.all))
  expect child.stance is :retreating
  child.wait(1)
  expect child.stance is :sitting
}

test "puff lasts for five seconds of leaning, and less of bracing" {
  expect child_after(:lean, 99).stance is :leaning and child_after(:lean, 100).stance is :winded
  expect child_after(:brace, 66).stance is :bracing and child_after(:brace, 67).stance is :winded
}

test "a winded child has to get their breath back" {
  var child = child_after(:lean, 129)
  child.choose(:lean)
  expect child.stance is :winded
  child.wait(1)
  expect child.stance is :sitting and child.puff == 60
}

test "a scolding lasts for a second and a half, and neither it nor a topple can be cut short" {
  var scolded = Child(), toppling = Child()
  scolded.scold()
  toppling.topple()
  move = each(Move.all)
  for (start, ticks) in [(scolded, 30), (toppling, 8)] {
    var child = copy start
    for _ in 0..ticks {
      child.choose(move)
      expect child.stance == start.stance
      child.wait(1)
    }

    expect child.stance is :sitting
  }
}
