# Notes

## Open questions
- **Does moving away from your sibling count as movement that the car didn't cause?** SPEC.md blames
  the difference between a child's movement and the car's, and it also speaks of shoves. If both
  directions counted, a child would be blamed for being shoved. So only movement toward the sibling
  is blamed, and neither a retreat nor a brace against a bend ever is. The alternative is to blame
  those two as well, since they're the child's own doing.
- **How far would the car alone move a child?** The excuse is the slide of a loose bag: 30 steps a tick
  on a sharp bend, where a child who sits goes only 4. The alternative is to excuse just what a sitting
  child would do. Then no bend would hide a whole lean.
- **What does braking do on a seat that's only contested sideways?** It pitches both children toward
  the gap between the front seats, so it pushes, and excuses, both at once.
- **Does an exact number count as something that a player can't see (rule 5)?** The computer reads
  each child's place and puff exactly, where the screen shows a place to a third of a strip and puff to
  a tenth. Both follow from what has been on the screen, so it's allowed them. The alternative is
  to round what it reads, which took its wins against a scripted player from 67% to 64% of 1,500 trips.
- **Should the game wait whenever it's out of sight?** The car drives on as soon as the game is brought
  back from Ctrl-Z. The menus' keys work in a terminal that's too small, so Enter can skip an account or
  the verdict unseen. The alternative is to come back paused, and to ignore those keys.

## Rules that must always hold
1. A strip of seat is never mine and my sibling's in the same tick.
2. I'm never blamed while the parent isn't looking, and I get a warning before each look.
3. I'm blamed for just the distance that I moved beyond what the car would have moved me.
4. If I don't lean, I'm never blamed, whatever my sibling or the road does.
5. We both get the same road and the same rules, so neither seat is the better one, and the computer
   sees nothing that I can't.
6. At a rest stop I'm credited with every strip that I held, and docked only for my own blame. I never
   owe treats.

## Other rules
- A child holds the strips of the middle seat that they cover completely, so the strip that the border
  runs through is nobody's.
- A shove that moves nothing, as against a brace or an equal lean, isn't blamed.
- Holding still against a bend isn't blamed, though the car would have moved you.
- A child who sits drifts slowly back toward their own seat, and still slides a little with the car.
- A child who runs out of puff is winded for 1.5 seconds, and a scolding lasts as long. Keys pressed
  then, or during a retreat or a topple, are ignored. If a topple takes their last puff, they're winded
  when it ends. A scolding takes the place of either.
- A child is off balance after leaning on a brace for 0.3 seconds. A topple that the parent doesn't see
  wins ground, and costs about half of their puff.
- Later legs have sharper bends, more glances and shorter warnings.
- A rest stop resets places, puff and blame, so blame short of a scolding is forgiven. Docking can take
  treats from earlier stops.
- A bar is empty only at nothing, and full only at the whole. So the blame bar is never seen full: the
  step that would fill it is a scolding, and it starts again.
- The strips held on average are paid to the nearest whole one, and a half is rounded up.
- Equal territory earns neither child the bonus, and equal treats at the end are a tie.
- The computer always plays Ben, and Ben's keys then do nothing.
- Shift and Caps Lock change no key, since one player's would act on the other's keys too.
- Q is next to Ada's keys, so during a trip it pauses, and a second Q quits. Ctrl-C quits at once.
- A terminal smaller than 80 by 24 pauses the trip.
- A rematch is on new roads. Nothing is saved between runs.
