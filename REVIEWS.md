# Reviews

## 2027-01-06: independent review
Tried the built command with odd options and seeds, links, pipes and folders in the way of a frame,
a closed output, a kill while saving, one core against four, and frame 100,000. Measured where
everything is drawn on 400 lakes for 720 frames and on 40 for 20,000, and looked at the worst
frames. Looked for spirals on 1,000 lakes. Read each claim for the worst answer that it permits, and
planted a bad index to see that the gate refuses it. Found nothing wrong in the night itself, which
is the part that's proved. Both bugs are in how it's drawn.

### Bugs, both now fixed
1. **Hippos that make room for the boat pile onto each other, and onto her arm.** The brief says
   that every yawn is caught from a visible one, and that she always gets her arm out in time. All
   400 films had two hippos less than half a length apart, and five had a neighbor's mouth closing
   under her arm. With `--camera close --frames 1`:
   - `--seed 80 --start 266`: a neighbor's mouth closes while her arm lies across it.
   - `--seed 174 --start 237`: one hippo is drawn exactly on top of another, and yawns in its mouth.
   - `--seed 21 --start 19646`: a neighbor covers her patient, so she brushes the wrong one's tongue.
2. **The `story` camera can miss the start of a yawn.** README.md says that it shows every yawn. In
   frame 699 of the default film, a mouth opens wholly outside the picture. So does one in 7 of 100
   films.

### For the owner to decide
- Frame names have five digits, so `100000.ppm` sorts before `99999.ppm`, and `cat frames/*.ppm`
  plays a film that passes that point (2 hours 19 minutes in) out of order. A pattern such as
  `%05d.ppm` reads it correctly. More digits would change the name of every frame.
- A short film that's saved over a longer one leaves the old film's later frames in the folder, and
  a player would run on into them. The command never removes a file.
- To keep a gleam's yawns in view, the `story` camera can widen by up to half in a single frame,
  which looks like a cut: `--seed 312 --start 679 --frames 2`. It could draw back ahead of a gleam,
  but would then show less of her work.
- A hippo that makes room for the boat is drawn up to two lengths from where it lies, and catches and
  passes on yawns as if it hadn't moved. For those few frames, its yawn can seem to skip a gap.
- Spirals aren't promised for every round. All 1,000 lakes had one within 720 frames, though seed 0
  took until frame 518. The first round was always a plain ring, and so was about one later round in
  40. The first spiral is usually within nine lengths of her work, but on seed 638 it's 15 away.

The other gaps that README.md names did no harm. The oars, the bank, her nodding and the lantern
look right. Placing the hippos ends because the lake fills up, and the camera draws back in at most
49 steps.

## 2027-01-06: second review, after routes, the diary and `--drowse`
Found no bug. Tried:
- Every drowse from 0 to 120 on the default lake, and 400 mixes of lake, route and drowse, checking
  the order and timing of the diary's lines, and that `--start` only hides them. Sixteen `still`
  lines were checked against the pixels. With 0 or 1, 200 routes of `wake` stops gave only rings.
- Twelve films and their diaries against the build from before `--drowse`, which were the same.
- Where everything is drawn, and what the `story` camera shows, in 1,600 films of 1,500 frames, most
  with routes and many at the shore, and in 96 of 20,000. Looked at her nodding, at the closest that
  a mouth came to her idle arm, and at frame 100,000 with `--drowse 0`.
- Odd values for `--drowse`, odd encodings and line ends in a route, a route through a link or a
  slow pipe, one that's cut short or replaced during a run, the diary as a route, a million stops,
  the widest frame, two runs saving to one folder, and a kill while saving.

### For the owner to decide
- NOTES.md's open question, the longer wait with `--drowse` 0 or 1, also comes up with no route.
  `--seed 2 --drowse 0 --diary --start 3820 --frames 6` gives `still` at 3822 and `yawn` at 3824,
  where the ticket asks for no wait. It's rare: 13 of 48 films of 20,000 frames had such a round,
  and none before frame 3,700.
- A route whose lines end in CR alone is read as one line. That's usually refused, but if it starts
  with a comment, as README.md's does, every stop is skipped without a warning. So
  `printf '# Start a wave\rwake 100 288\rclean 480 288\r'` gives the default night, and exits with
  0. Only LF and CR LF are promised, and few editors still write such files.

The other gaps that README.md and NOTES.md name did no harm. Every hippo that made room found a gap.
With no route, where a swept hippo doesn't jump back, the farthest was 2.01 lengths from its place.

## 2027-01-07: third review, where the second didn't look
Found no bug, and nothing new for the owner to decide. Tried:
- How the picture moves from frame to frame, in 1,500 films of 1,200 frames, most with routes. No
  hippo leaps beside a boat that's at rest, she never leaves the `story` picture, and no route made
  a film slow to work out. In 1,500 more, a hippo that's crowded against her waiting boat sometimes
  kept twitching, but by less than a pixel of the `wide` picture.
- The diary against the pixels of 60 films: 724 `tooth` lines and 21 `circles` lines.
- A million frames of the default night, and the picture at their end. The diary took 2.5 MB of
  memory, and 2,008 of its 2,073 rounds circled. From frame 270,923, over six hours in, it repeats
  every 113 rounds. None of 80 lakes had fallen into a loop by frame 30,000.
- 2,500 routes with stray bytes, broken UTF-8, odd blanks and huge numbers, against a reader written
  from README.md and NOTES.md. Each was read alike, or refused at the same line.
- Odd names for `--out` and `--route`, with `..`, links and bytes that aren't UTF-8, as well as
  repeated options and the largest seeds.
- A player that pauses for 100 seconds, a run that's suspended as long, Ctrl-C, no standard output,
  a limit on file size, and a folder that's moved during a run.
- The pictures that README.md points to, which show what it says.
