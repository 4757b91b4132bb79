# Notes

## Open questions
- **Does moving away from your sibling count as movement that the car didn't cause?** SPEC.md blames
  the difference between a child's movement and the car's, and it also speaks of shoves. If both
  directions counted, a child would be blamed for being shoved. So only movement toward the sibling
  is blamed.
- **What does braking do on a seat that's only contested sideways?** It pitches both children toward
  the gap between the front seats, so it pushes, and excuses, both at once.

## Rules that must always hold
1. A strip of seat is never mine and my sibling's in the same tick.
2. I'm never blamed while the parent isn't looking, and I get a warning before each look.
3. I'm blamed for just the distance that I moved beyond what the car would have moved me.
4. If I don't lean, I'm never blamed, whatever my sibling or the road does.
5. We both get the same road and the same rules, so neither seat is the better one, and the computer
   sees nothing that I can't.
6. At a rest stop I'm credited with every strip that I held, and docked only for my own blame. I never
   owe treats.
