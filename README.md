# Night Rounds Among Hippos

A command that paints a short film as PPM frames. Yawns ripple across a dark lake of about 800
hippos, and a hygienist rows after them. Each tooth that she cleans carries its owner's yawn farther
through the mist, until the rings tear and curl into spirals. When the lake falls still, she nods,
yawns, and starts it again.

## Running it

    stet build                    # builds tmp/main
    tmp/main --out tmp/frames     # 00000.ppm to 00719.ppm: a minute at 12 frames a second, 1.2 GB
    tmp/main --start 352 --frames 1 --width 1920 > tmp/spirals.ppm
    tmp/main --start 359 --frames 1 --camera close > tmp/patient.ppm

Without `--out`, the frames are printed one after another, for a player or an encoder to read.
They're never printed to a terminal: the command asks for `--out` or a pipe, and exits with 2. With
`--out`, frames of the same number that are already in the folder are replaced.

- Old frames are never removed. If you save a short film over a longer one, the old film's later
  frames stay, and a player will run on into them. Use a new folder for each film.
- Names are padded to five digits, so `100000.ppm` sorts before `99999.ppm`. Play a film that long
  by a pattern such as `%05d.ppm`, and not by `*.ppm`.

| Option | Default | |
|-|-|-|
| `--out FOLDER` | | where to save the frames |
| `--frames N` | 720 | how many to paint |
| `--start N` | 0 | the first one's number. Getting there takes about a second for every 2,000 |
| `--seed N` | 1 | chooses the lake |
| `--width N` | 960 | 16 to 16,384 pixels. The height is three fifths of it |
| `--camera NAME` | story | `story` leans in for her yawn, `wide` shows the whole lake, and `close` follows her |
| `--route FILE` | | the stops that she keeps before she picks her own patients |
| `--drowse N` | 30 | how many frames she waits on a still lake before she yawns, from 0 to 120 |
| `--diary` | | print what happens in place of the pictures. With `--out`, they're saved too |

It exits with 2 for a wrong option, or a route that's wrong or can't be read, and then nothing is
printed or saved. It exits with 1 if a frame or the diary can't be written.

In the default night she first yawns near frame 55, and one ring crosses the lake. Her second yawn,
near 220, grows into spirals by 350. The hippos have dozed off by 660, and she begins again.

## How long she drowses
    tmp/main --drowse 0 --out tmp/lively      # each round is hard on the heels of the last
    tmp/main --drowse 120 --out tmp/bedtime   # she nods for ten seconds

In every round, the wait starts once the lake is still and she's beside her patient. So her first
yawn of the default night begins at frame 22 + N. With 0, she can yawn on the very frame when the
lake falls still.

Her nodding and the lantern's dimming are spread over the wait. The `story` camera always takes 30
frames to lean in, so a short wait leaves it farther off.

A hippo's rest is never cut short. So with 0 or 1, if her patient was among the very last to yawn,
she holds her yawn for a frame or two, until it will have rested in time to catch it.

## Planning her rounds
A place is `X Y`: a pixel of the `wide` picture at the default width, from `0 0` at the top left to
`959 575`, whatever `--width` and `--camera` say. A hippo's place is the pixel in which its middle
lies when nothing has pushed it aside. A tie between hippos goes to the smaller Y, then the smaller
X.

Each line of a route is a stop, at the hippo that's nearest to the place given.

| Stop | She rows there, and | It's done |
|-|-|-|
| `clean X Y` | cleans all four teeth, even if they still shine. On a still lake she yawns there | with the fourth tooth |
| `wake X Y` | cleans nothing. She waits for a still lake, grows sleepy and yawns | 12 frames after her yawn began |

She heads for the first stop from frame 0, and turns to the next as soon as one is done. A hippo may
be named twice running. Words are separated by spaces or tabs. Blank lines are skipped, and so are
those whose first word begins with `#`. Any other line is refused by its number.

A line ends in LF, CR LF or a CR alone, in any mixture, and nothing else ends one. CR LF is one line
end, so LF CR and CR CR LF are two each. An error's `line N` counts by the same rule.

Not every round or route gives spirals, but this one does, on the default lake. Save it as
spirals.txt:

    # Start a wave in the west, and clean teeth in its path.
    wake 100 288
    clean 480 288
    clean 700 200

## Reading the night
`--diary` prints what happens in the frames that `--start` and `--frames` choose, and may go to a
terminal. `--start` only hides the earlier lines.

    $ tmp/main --route spirals.txt --diary --frames 200
    52 yawn 94 291
    64 done 1
    158 tooth 1 480 288
    161 tooth 2 480 288
    164 tooth 3 480 288
    165 circles 392 233
    198 tooth 4 480 288
    198 done 2

Each line is a frame's number and one of these, in this order within a frame.

| Line | |
|-|-|
| `tooth N X Y` | That hippo's tooth, 1 to 4, first shines from her brushing |
| `done N` | The route's Nth stop is done |
| `circles X Y` | That hippo is the first in this round to begin a second yawn |
| `still N` | No hippo is yawning any more, after a round in which they began N yawns |
| `yawn X Y` | Her yawn begins, beside that hippo. This starts a round |

So look for spirals after a `circles` line. Here a pair of them has curled up by frame 275:

    tmp/main --route spirals.txt --start 160 --frames 240 --out tmp/spirals

## How the night works
A tick is one frame, and a length is the closest that two hippos lie.

- **A yawn** lasts 16 ticks, and the mouth is open from tick 3 through 13. Ten ticks of rest follow.
- **The mist** hides a dull yawn beyond 1.75 lengths. Each of the four teeth adds 1.25 when it's
  newly cleaned, which fades over 500 ticks. A gold ring shows how far a gleam reaches, and passes
  under the mouths that it crosses.
- **A gleam dazzles** a resting hippo, which starts its rest over. That's what tears the waves.
- **A hippo dozes** after ten yawns, and sinks a little, until the lake is still.
- **She** needs three ticks for a tooth, and stays with a patient until all four are done. When she
  picks her own, she likes dull teeth about eleven lengths off, ahead of the wave and away from the
  shore.
- **The pigments** are rose madder and coral, drying through cobalt violet to ultramarine, on
  indigo. A gleam is gamboge.

## What's proved
These hold on every lake and route, and with any `--drowse N`. The claims about one tick are in
src/night.stet, and those about whole rounds and stops are in src/rounds.stet. Both use the terms of
src/rules.stet.

- A hippo begins a yawn only if it's within sight of an open mouth, or she is yawning beside it. One
  that's rested and awake always catches a yawn at its widest, as far off as that yawn's teeth show.
- A hippo rests for at least ten ticks after each yawn. Only a gleam can draw that out.
- She brushes only a patient that's within reach and whose mouth is open, and that mouth is still
  open on the tick after her last stroke. A tooth takes three strokes, and once she's waiting, she
  starts one whenever there's time, unless she's on a `wake` stop.
- She keeps the stops in order, and finishes every one in the end. She leaves a `clean` stop just as
  she finishes the last of its four teeth, and a `wake` stop just as her yawn ends.
- Until the route is done, her patient is the hippo that's nearest to the stop that she's on, and
  she brushes nothing at a `wake` stop.
- Every tooth dulls on every tick until it's quite dull, apart from one that she has just finished.
- The lake always falls still, and she begins a yawn only when it's still.
- Beside her patient on a still lake, she drowses for exactly N ticks and then yawns. Only if N is 0
  or 1 can she wait longer, and only while her patient has nine or ten ticks of rest to come.
- She always starts a still lake again, and her yawn is caught nine ticks in, by her patient alone.
  The lake never stays still for more than N + 174 ticks, or for more than N + 10 once she has
  finished rowing (11 if N is 0).
- Without her work there are only rings: no hippo yawns twice in a round, and every hippo within
  sight of one that yawns does so too. That's proved for a herd with dull teeth that has all rested
  before the first hippo yawns. If N is 0 or 1, a round can begin before then, and isn't covered.
- Working out what she and the hippos do in a tick always ends, and never panics.

Those proofs stop at the night's state, and say nothing of how it's drawn. Of the frames, this much
is proved:

- Each is a whole PPM picture of the width that was asked for.
- Painting one uses no clock or file, and no chance other than the seed.
- No index in this program's own code is out of range, and none of its arithmetic overflows, apart
  from the count of frames, which is checked as it runs and allows 2^56.

## What's only tested
- That waves circle near where she has worked, on four seeds, and that the route above makes
  spirals. Both depend on the tuning.
- How a route's file is read, with any mixture of line ends.
- That the default night's frames don't change by accident. They're compared with a checksum.
- The diary. It's compared with a slow watcher that does its own counting, on generated lakes,
  routes and drowses, and it changes no saved frame.
- That she picks her patients as described, and reaches them while the waves are running.
- That the hippos lie close enough together for a ring to reach them all, and doze after ten yawns.
- What the frames show. Tests read the pixels, and find:
  - her arm at the tooth while she works and otherwise in the boat, on every frame of two films;
  - her head nodding and her lantern dimming as she drowses, and her mouth opening as she yawns;
  - pink open mouths, white clean tusks and yellow dull ones, and the twinkle in a shut mouth;
  - the ring at the distance that a gleam reaches, gold at each camera's scale on generated lakes
    and routes, and the pink of each yawn that begins on it;
  - paint that blooms around open mouths and dries to violet, and mist that drifts;
  - each hippo where it lies, lower when it dozes, and at the right scale for each camera.
- That hippos are drawn clear of each other and her boat, and all but her patient clear of her arm.
  That's tried on generated routes and drowses too, at the shore and with stops close together.
- That hippos settle beside her resting boat, and none swings to and fro. Each is followed from
  frame to frame, on generated lakes, routes and drowses.
- That the `story` and `wide` cameras show the whole of every yawn, and that `close` never loses
  her.
- The command: each option reaches the frames, printed and saved frames are the same, a terminal
  gets none, and a failed write is reported.

Placing the hippos and drawing back the camera aren't proved to end, and the libraries that the
command calls aren't proved never to panic. Nor is it proved that a hippo that's making room always
finds a gap, and the command would panic if one didn't. Nothing checks the look of the oars or the
bank.
