# Reviews

## 2027-01-09, after "Half a strip is enough"

### Bug: in 16 colors, bends and braking melt into the ground beside the road
- **Input.** Run `TERM=xterm tmp/main --seed 21`, with COLORTERM unset. Press 4, and Enter at each stop.
  Look at the road 3 s into Goat Pass, and 3 s and 10 s into River Gorge. Frames 50 and 215 of those legs'
  replays show it too.
- **Right answer.** A bend stands out in its child's color, and braking in red, for both children alike.
  Watching the road is the game (SPEC.md, and "Watch the road" in README.md), and the last ticket called
  the same thing a fault when the mirror melted into the sky.
- **What it did.** On Goat Pass, Ben's bends and all of the ground are the same cyan (background 46). So
  the road seems to end at each of his bends, leaving only the arrows and some dots of curb, while Ada's
  stand out in yellow. On River Gorge, the ground is striped in just the yellow of Ada's bends (43) and
  the red of braking (41), so those run into it, while Ben's stand out. The dashboard and the scores are
  right, and 256 colors keep them apart.

### For the owner to decide
- **An even split is nobody's** (NOTES.md's open question). With seed 21, D at 220 and J at 280, Ada is
  2,025 steps in after 321 ticks and Ben 375, so each has 75 steps of a strip and neither gets it. In 1,500
  trips between ruthless computers, that was about 5 ticks a trip, and 2.9 s at the longest.
- **Holding Q to leave a replay can end the trip.** Q means back, back, pause and then quit. Four of them,
  30 ms apart as from a held key, went from a replay at the first stop to the shell, and nothing is saved.

### Tried, with nothing wrong
- Twelve trips with random keys, against a friend and each rival. In all 34,174 ticks, territory grew by
  the letters on the seat, and the replay showed the same letters. Replaying every row left each stop as it was.
- Fairness: in those 1,500 computer trips, the left seat won 729 and the right 732.
- In a real terminal: a whole trip and a rematch, NO_COLOR, Shift, both kinds of arrow key, Esc with another
  key, a paste, text that isn't ASCII, shrinking to 1 by 1 and back, Ctrl-Z, Ctrl-C, SIGTERM, closing the
  terminal, pipes, and bad and extreme seeds.
- The clock: seed 21's first leg took 41.1 s at sizes from 80 by 24 to 500 by 150, and with 30 keys a second.

## 2027-01-09, a second look at the same code

No new bug. The one above is still there.

### For the owner to decide
- **The road can decide a trip by itself** (the gap under "Fairness" in README.md). With `--seed 76` against
  a friend, and both D and J pressed all the way, Ben wins by 24 treats to 0. With `--seed 40` and no keys, he
  wins by 8 to 0. When both always lean, 79 of seeds 0 to 199 end 10 or more treats apart. Neither seat is
  favored over all of them: Ada won 101, and Ben 91.
- **The trap earns no blame when it's needed most.** A child who holds the whole seat has nowhere to fall. With
  seed 22, press D at 144, W at 199, D at 218, W at 239, D at 329, K at 349 and L at 355. Ada topples while the
  mirror is red, and keeps all 16 strips, and the list says "The parent saw nothing." That follows the rule on
  blame, but README.md says of the trap that "No bend explains that fall."
- **The car drives on when the screen can't keep up.** With the terminal's output stalled for 20 s, half of a
  leg went by unseen, and Ada was scolded in it. A leg sends about 50 KB a second. At 11.5 KB a second (115,200
  baud), a pause took about 1.5 s to show, and the longest warning is 0.8 s. At 100 KB a second there's no lag.
- **In 16 colors, River Gorge's hills are still red.** They're a darker red (41) than a look's rim (101), so
  the ticket's case 8 holds, but they touch the mirror on both sides, and are there between looks too.

### Tried, with nothing wrong
- 18,000 random keys across every screen, with resizing, through a `Session`. Nothing panicked, and each
  row of each list had blame equal to moved less car.
- Seven simple ways to play, for 200 trips against each rival. None is a cheap win: the best, which leans and
  braces with the bends, won 183 against dozy, 51 against sly and 7 against ruthless.
- In a real terminal: three trips in a row against ruthless, in a steady 4 MB, a list of 14 rows scrolled to
  its end and replayed, SIGSTOP for 10 s, and the message in a small terminal.
- Starting with TERM as linux, vt100, screen, tmux, ansi, rxvt, dumb or unset. The Linux console's function keys,
  rxvt's shifted arrows, Ctrl and Alt with a key, Ctrl-S, and an arrow whose bytes come 30 ms apart.
- Two oddities that need a faulty connection, and come from the terminal library: an arrow whose bytes come 80 ms
  apart pauses the trip, and after a paste that's never closed, P and Ctrl-C do nothing.
