# Notes

There are no open questions.

## Rules that must always hold
1. A strip of seat is never mine and my sibling's in the same tick.
2. I'm never blamed while the parent isn't looking, and I get a warning before each look.
3. I'm blamed for just the distance that I moved beyond what the car would have moved me.
4. If I don't lean, I'm never blamed, whatever my sibling or the road does.
5. We both get the same road and the same rules, so neither seat is the better one. The computer sees
   nothing that I can't and is never given the trip's seed, and nothing shows either of us a look that's
   still to come.
6. I'm credited with just the strips that the seat shows as mine, on the road and in the replay. A rest
   stop counts them all, and docks me only for my own blame. I never owe treats.
7. The replay shows just what happened, and my incidents add up to exactly my blame and scoldings for
   that leg.
8. Looking back, or pausing for any reason, changes nothing: not where we are, what we've earned, the
   later roads and looks, nor the computer's play.
9. However often I press Q, it never ends an unfinished trip by itself.
10. Both children's bends, and braking, always stand out from the ground. On every leg, in 16 colors and
    in 256, it shares no color with a straight, a bend or braking.

## Other rules
**Moves and blame**
- Only movement toward the sibling is blamed. So a retreat never is, nor holding still against a bend,
  nor a shove that moves nothing, as against a brace or an equal lean.
- The car's excuse is the slide of a loose bag, which is more than a sitting child's. It moves nobody
  past either end of the middle seat.
- A child who sits drifts slowly back toward their own seat, and still slides a little with the car.
- A child who runs out of puff is winded for 1.5 seconds, and a scolding lasts as long. Keys pressed
  then, or during a retreat or a topple, are ignored. If a topple takes their last puff, they're winded
  when it ends. A scolding takes the place of either.
- A child is off balance after leaning on a brace for 0.3 seconds. A topple that the parent doesn't see
  wins ground, if any is left, and costs about half of their puff.
- Later legs have sharper bends, more glances and shorter warnings.

**Strips and treats**
- Strips are counted as a tick ends, whatever a child is doing and whichever way they're moving.
- The strips held on average are shown rounded down to a tenth. They're paid to the nearest whole one,
  and a half is rounded up. Equal territory earns neither child the bonus.
- A rest stop resets places, puff and blame, so blame short of a scolding is forgiven. Docking can take
  treats from earlier stops.

**Keys and pauses**
- Ben's keys do nothing on the road while the computer plays him. Off the road, the children's keys only
  steer the list and its replays.
- Shift and Caps Lock change no key, since one player's would act on the other's keys too.
- P, Esc and Q pause only on the road and at the first two rest stops, and the header offers P just there.
- Q quits at once on the title and at Grandma's, and Ctrl-C does anywhere. At "Quit this trip?", keys
  other than Y, N and Esc do nothing.
- A terminal smaller than 80 by 24 pauses the trip, and holds a replay. The menus' keys still work in it.
- A hold-up's 0.4 seconds are counted from the last tick, or from when the car set off or resumed if that
  was later, and the game pauses instead of driving the next tick. A replay that's held up plays on.
- Ctrl-Z isn't a hold-up. The car drives on as soon as the game is brought back from it.
- A rematch is on new roads. Nothing is saved between runs.

**The screen**
- A bar is empty only at nothing, and full only at the whole. So the blame bar is never seen full: the
  step that would fill it is a scolding, and it starts again.
- The mirror is red only during a look, in 16 colors too. There, no sky, hill or child's face is dark
  or bright red, and no hill has its sky's color.
- In 16 colors the children's faces are white, so that neither is the color of a body or hair.

**Looking back**
- R does nothing on the title, on the road or in a pause, even a pause at a stop.
- The list starts on "Whole leg" each time that it's opened, and keeps its row through a replay.
- An incident is one child's blamed ticks in one look, and its figures leave out the ticks between them.
  It says "toppled" if any of them was a topple. Rows go by first blamed tick, with Ada first in a tie.
- Ticks count from 0, times are rounded down to a tenth of a second, and steps count toward the sibling.
- An incident is replayed from 20 ticks before its first blamed tick to 20 after its last, within the leg.
- A replay's frame N is the moment that tick N began, with the moves made for it and the treats that the
  children had then. Its figures are what that tick did, seen or not.
- A replay holds on its last frame, where Space starts it again. A step holds it, and stops at its ends.
- In the list and the replay, no key drives on, pauses or leaves the trip, and I, J, K and L do nothing.
