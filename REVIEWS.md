# Reviews

## 2027-01-09, after "Half a strip is enough"

### Bug: in 16 colors, bends and braking melt into the ground beside the road
- **Input.** Run `TERM=xterm tmp/main --seed 21`, with COLORTERM unset. Press 4, and Enter at each stop.
  Look at the road 3 s into Goat Pass, and 3 s and 10 s into River Gorge. Frames 50 and 215 of those legs'
  replays show it too.
- **Right answer.** A bend stands out in its child's color, and braking in red, for both children alike.
  Watching the road is the game (SPEC.md, and "Watch the road" in README.md), and the last ticket called
  the same thing a fault when the mirror melted into the sky.
- **What it did.** On Goat Pass, Ben's bends and all of the ground are the same cyan (background 46). So
  the road seems to end at each of his bends, leaving only the arrows and some dots of curb, while Ada's
  stand out in yellow. On River Gorge, the ground is striped in just the yellow of Ada's bends (43) and
  the red of braking (41), so those run into it, while Ben's stand out. The dashboard and the scores are
  right, and 256 colors keep them apart.

### For the owner to decide
- **An even split is nobody's** (NOTES.md's open question). With seed 21, D at 220 and J at 280, Ada is
  2,025 steps in after 321 ticks and Ben 375, so each has 75 steps of a strip and neither gets it. In 1,500
  trips between ruthless computers, that was about 5 ticks a trip, and 2.9 s at the longest.
- **Holding Q to leave a replay can end the trip.** Q means back, back, pause and then quit. Four of them,
  30 ms apart as from a held key, went from a replay at the first stop to the shell, and nothing is saved.

### Tried, with nothing wrong
- Twelve trips with random keys, against a friend and each rival. In all 34,174 ticks, territory grew by
  the letters on the seat, and the replay showed the same letters. Replaying every row left each stop as it was.
- Fairness: in those 1,500 computer trips, the left seat won 729 and the right 732.
- In a real terminal: a whole trip and a rematch, NO_COLOR, Shift, both kinds of arrow key, Esc with another
  key, a paste, text that isn't ASCII, shrinking to 1 by 1 and back, Ctrl-Z, Ctrl-C, SIGTERM, closing the
  terminal, pipes, and bad and extreme seeds.
- The clock: seed 21's first leg took 41.1 s at sizes from 80 by 24 to 500 by 150, and with 30 keys a second.
