# Notes

## Open questions
- The brief says that clean teeth make the waves circle. In trials, longer sight alone only ever made
  rings, since a ring has to break before it can curl. So a gleam has a second effect here: a hippo
  that sees one while it's resting is dazzled, and starts its rest over. Is that addition welcome?
- A spiral would turn forever, and the brief needs the lake to fall still. So a hippo dozes off after
  ten yawns, and wakes once the lake is still. Should something else end a round?

## Rules that must always hold
1. Every yawn is caught from one that the hippo can see. Only the hygienist yawns unprompted.
2. A hippo always rests before it yawns again.
3. She works only in an open mouth beside her boat, and her arm is always out before it closes.
4. Teeth gradually dull, and only her brush brightens them. Cleaner teeth are seen from farther away.
5. The lake always falls still in the end. Then, and only then, she starts it again with a yawn.
6. Waves circle where she has worked. Without her work there are only rings.
7. The same options always give the same frames, and each is a whole PPM picture.

## Other rules
- Her yawn is caught only by her patient, so every round begins with one mouth.
- She waits 30 ticks beside her patient on a still lake before she yawns.
- A dull yawn is caught sooner by nearer hippos. It can't be caught in its first four ticks.
- Hippos make room for her boat, her arm and each other, and then drift back. None is drawn on top
  of another, and only her patient ever lies under her arm.
- Their making room is only paint, and so is the drifting mist. Neither changes who sees whom.
- The `close` camera may crop out the yawn that a hippo caught. The other two never do.
- Frames are never printed to a terminal. The command asks for `--out` or a pipe, and exits with 2.
