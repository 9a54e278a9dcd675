# Notes

## Open questions
- A route can have her turn on the spot, from a `wake` stop to a hippo that's already within reach.
  She hasn't rowed, but her boat swings, and hippos have to keep clear of it. For now each one in
  the way dodges once, lies still for ten frames, and may then drift back. Is that out-and-back
  allowed by rule 12? The other choice is that it stays where it dodged to until she next works.

## Rules that must always hold
These hold on any route and with any `--drowse`, at the shore too.

1. Every yawn is caught from one that the hippo can see. Only the hygienist yawns unprompted.
2. A hippo always rests before it yawns again.
3. She works only in an open mouth beside her boat, and her arm is always out before it closes.
4. Teeth gradually dull, and only her brush brightens them. Cleaner teeth are seen from farther
   away.
5. The lake always falls still in the end. Then, and only then, she starts it again with a yawn.
6. Waves circle only once she has worked, though not in every round or on every route. Without her
   work there are only rings.
7. The same options and route always give the same frames, and each is a whole PPM picture. A route
   with no stops gives the same frames as no route, and `--drowse 30` the same as no `--drowse`.
8. She keeps a route's stops in order, and finishes every one in the end. Until the route is done,
   she brushes only at the `clean` stop that she's on.
9. The diary tells exactly what the frames show, and asking for it changes no frame.
10. A route gives the same film and the same diary whichever line ends it has, and no stop is lost
    to a comment on the line before it.
11. A gleam's ring is gold with every camera, and never hides the start of a yawn. Over dark water,
    at the default width and wider, the brightest part of its rim has a hue of 35 to 55 degrees, at
    least 170 of red, and at most half as much blue as red.
12. Once she has neither rowed nor brushed for twelve frames, no hippo swings to and fro by more
    than half a pixel of the `close` picture at the default width. It may still drift back toward
    its place, and it still keeps clear of her boat, her arm and its neighbors.

## Other rules
- Her yawn is caught only by her patient, so every round begins with one mouth. At a `wake` stop,
  that stop's hippo counts as her patient.
- She waits `--drowse` ticks beside her patient on a still lake before she yawns. If it couldn't
  then catch her yawn, she waits just until it could, with or without a route. Meanwhile her head
  and her lantern stay as they were: low with 1, and untouched with 0.
- A dull yawn is caught sooner by nearer hippos. It can't be caught in its first four ticks.
- Hippos make room for her boat, her arm and each other, and then drift back. None is drawn on top
  of another, and only her patient ever lies under her arm. None is pushed out of the `wide`
  picture. One that's wedged, or on a route is swept two lengths away, jumps to a gap near its
  place.
- From her eleventh frame of rest, a hippo drifts only straight toward its place, and stops short of
  whatever is in its way. So it may lie a little astray until she next rows or brushes.
- Their making room is only paint, and so is the drifting mist. Neither changes who sees whom.
- The `close` camera may crop out the yawn that a hippo caught. The other two never do.
- Frames are never printed to a terminal. The command asks for `--out` or a pipe, and exits with 2.
- A stop's nearest hippo is found by the straight line between places, in whole pixels.
- A route's numbers are digits alone, with no sign, and a comment can't follow a stop on its line.
  A byte-order mark at the start of the file is ignored, and a comment may be in any encoding.
- Skipped lines count toward an error's `line N`, but not toward the diary's `done N`.
- A tooth that's cleaned again gets another `tooth` line, even if it still shone.
