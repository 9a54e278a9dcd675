# Notes
README.md explains the words that are used here.

## Rules that must always hold
These hold on any route and with any `--drowse`, at the shore too.

1. Every yawn is caught from one that the hippo can see. Only the hygienist yawns unprompted.
2. A hippo always rests before it yawns again.
3. She works only in an open mouth beside her boat, and her arm is always out before it closes.
4. Teeth gradually dull, and only her brush brightens them. Cleaner teeth are seen from farther
   away.
5. The lake always falls still in the end. Then, and only then, she starts it again with a yawn.
6. Waves circle only once she has worked, though not in every round or on every route. Without her
   work there are only rings.
7. The same options and stops always give the same frames, and each is a whole PPM picture.
8. She keeps a route's stops in order, and finishes every one in the end. Until the route is done,
   she brushes only at the `clean` stop that she's on.
9. The diary tells exactly what the frames show, and asking for it changes no frame.
10. A route gives the same film and the same diary whichever line ends it has, and no stop is lost
    to a comment on the line before it.
11. A gleam's ring is gold with every camera, and never hides the start of a yawn. Over dark water,
    at the default width and wider, the brightest part of its rim has a hue of 35 to 55 degrees, at
    least 170 of red, and at most half as much blue as red.
12. Hippos make room for her boat, her arm and each other, and then settle.
    - None is drawn on top of another or pushed out of the `wide` picture, and only her patient ever
      lies under her arm.
    - One that's wedged jumps to a gap near its place. Her patient is kept within two lengths of its
      place. Any other that's swept that far jumps back too, but only on a night with a route.
    - Once she has neither rowed nor brushed for twelve frames, none swings to and fro by more than
      half a pixel of the `close` picture at the default width. From her eleventh frame of rest, a
      hippo drifts only straight toward its place and stops short of whatever is in its way, so it
      may lie a little astray until she next works.
    - When she turns on the spot, a hippo may dodge once, lie still for ten frames and then drift
      back.

## Other rules
- Making room is only paint, and so is the drifting mist. Neither changes who sees whom.
- A dull yawn is caught sooner by nearer hippos. It can't be caught in its first four ticks.
- While she holds her yawn for a resting patient, her head and her lantern stay as they were: low
  with `--drowse 1`, and untouched with 0.
- The `close` camera may crop out the yawn that a hippo caught.
- A stop's nearest hippo is found by the straight line between places, in whole pixels.
- A route's numbers are digits alone, with no sign, and a comment can't follow a stop on its line.
  A byte-order mark at the start of the file is ignored, and a comment may be in any encoding.
- Skipped lines count toward an error's `line N`, but not toward the diary's `done N`.
- A tooth that's cleaned again gets another `tooth` line, even if it still shone.
