# Night Rounds Among Hippos

This command paints a short film, as a run of PPM pictures to be played at 12 frames a second. Yawns
ripple across a dark lake of about 800 hippos, and a hygienist rows after them. Each tooth that she
cleans carries its owner's yawn farther through the mist, until the waves tear and curl into
spirals. When the lake falls still, she nods, yawns, and starts it again.

## Running it
Build the command, and paint one picture of the spirals. It takes 1.7 MB.

    stet build
    tmp/main --start 352 --frames 1 > tmp/spirals.ppm

To make a film, give it a folder. The first of these saves ten seconds at a small size, in which
she yawns and a wave spreads. The second saves the whole default minute, as 00000.ppm to 00719.ppm.

    tmp/main --start 40 --frames 120 --width 320 --out tmp/short   # 22 MB
    tmp/main --out tmp/frames                                      # 1.2 GB

Without `--out`, the frames are printed one after another, for a player or an encoder to read.
They're never printed to a terminal: the command asks for `--out` or a pipe, and exits with 2. With
`--out`, frames of the same number that are already in the folder are replaced.

- Old frames are never removed. If you save a short film over a longer one, the old film's later
  frames stay, and a player will run on into them. Use a new folder for each film.
- Names are padded to five digits, so `100000.ppm` sorts before `99999.ppm`. Play a film that long
  by a pattern such as `%05d.ppm`, and not by `*.ppm`.

## How the night works
The rest of this page uses these words.

- A **tick** is one frame of the film.
- A **length** is the closest that two hippos lie. The lake's picture is 48 lengths across.
- A **round** begins with a yawn of hers, and ends when the lake falls **still**, which means that
  no hippo is yawning any more. She then **drowses** for a while, and begins the next.
- Her **patient** is the hippo that she's rowing to, or has moored beside. It's the only one that
  she brushes, and the only one that catches her yawn.
- A **gleam** is a yawn that clean teeth make visible from farther off than a dull one.

A yawn lasts 16 ticks, and the mouth is open from tick 3 through 13. Ten ticks of rest follow. After
ten yawns a hippo dozes, and sinks a little, until the lake is still.

The mist hides a dull yawn beyond 1.75 lengths. Each of the four teeth adds 1.25 when it's newly
cleaned, which fades over 500 ticks. A gold ring shows how far a gleam reaches, and passes under the
mouths that it crosses. A gleam dazzles a resting hippo, which starts its rest over. That's what
tears the waves, which would otherwise spread as plain rings.

She needs three ticks for a tooth, and stays with a patient until all four are done. When she picks
her own, she likes dull teeth about eleven lengths off, ahead of the wave and away from the shore.

The pigments are rose madder and coral, drying through cobalt violet to ultramarine, on indigo. A
gleam is gamboge.

In the default night she first yawns near frame 55, and one ring crosses the lake. Her second yawn,
near 220, grows into spirals by 350. The hippos have dozed off by 660, and she begins again.

## Options
| Option | Default | What it sets |
|-|-|-|
| `--out FOLDER` | | where to save the frames |
| `--frames N` | 720 | how many to paint |
| `--start N` | 0 | the first one's number. Getting there takes about a second for every 2,000 |
| `--seed N` | 1 | chooses the lake |
| `--width N` | 960 | 16 to 16,384 pixels. The height is three fifths of it |
| `--camera NAME` | story | `story` leans in for her yawn, `wide` shows the whole lake, and `close` follows her |
| `--route FILE` | | a list of hippos for her to visit before she picks her own patients |
| `--drowse N` | 30 | how many frames she waits on a still lake before she yawns, from 0 to 120 |
| `--diary` | | print what happens in place of the pictures. With `--out`, they're saved too |

The command exits with 2 for a wrong option, or a route that's wrong or can't be read, and then
nothing is printed or saved. It exits with 1 if a frame or the diary can't be written.

## How long she drowses
With `--drowse 0`, each round is hard on the heels of the last. With 120, she nods for ten seconds.

    tmp/main --drowse 0 --frames 240 --width 320 --out tmp/lively
    tmp/main --drowse 120 --frames 240 --width 320 --out tmp/bedtime

In every round, the wait starts once the lake is still and she's beside her patient. So her first
yawn of the default night begins at frame 22 + N. With 0, she can yawn on the very frame when the
lake falls still.

Her nodding and the lantern's dimming are spread over the wait. The `story` camera always takes 30
frames to lean in, so a short wait leaves it farther off.

A hippo's rest is never cut short. So with 0 or 1, if her patient was among the very last to yawn,
she holds her yawn for a frame or two, until it will have rested in time to catch it.

## Planning her route
A route is a text file that sends her to the places that you choose.

A place is `X Y`: a pixel of the `wide` picture at the default width, from `0 0` at the top left to
`959 575`, whatever `--width` and `--camera` say. A hippo's place is the pixel in which its middle
lies when nothing has pushed it aside. A tie between hippos goes to the smaller Y, then the smaller
X.

Each line of a route is a stop, at the hippo that's nearest to the place given.

| Stop | She rows there, and | It's done |
|-|-|-|
| `clean X Y` | cleans all four teeth, even if they still shine. On a still lake she yawns there | with the fourth tooth |
| `wake X Y` | cleans nothing. She waits for a still lake, grows sleepy and yawns | 12 frames after her yawn began |

She heads for the first stop from frame 0, and turns to the next as soon as one is done. A hippo may
be named twice running. Words are separated by spaces or tabs. Blank lines are skipped, and so are
those whose first word begins with `#`. Any other line is refused by its number.

A line ends in LF, CR LF or a CR alone, in any mixture, and nothing else ends one. CR LF is one line
end, so LF CR and CR CR LF are two each. An error's `line N` counts by the same rule.

Not every round or route gives spirals, but this one does, on the default lake. Save it as
spirals.txt:

    # Start a wave in the west, and clean teeth in its path.
    wake 100 288
    clean 480 288
    clean 700 200

## Reading the night
`--diary` prints what happens in the frames that `--start` and `--frames` choose, and may go to a
terminal. `--start` only hides the earlier lines.

    $ tmp/main --route spirals.txt --diary --frames 200
    52 yawn 94 291
    64 done 1
    158 tooth 1 480 288
    161 tooth 2 480 288
    164 tooth 3 480 288
    165 circles 392 233
    198 tooth 4 480 288
    198 done 2

Each line is a frame's number and one of these, in this order within a frame.

| Line | |
|-|-|
| `tooth N X Y` | That hippo's tooth, 1 to 4, first shines from her brushing |
| `done N` | The route's Nth stop is done |
| `circles X Y` | That hippo is the first in this round to begin a second yawn |
| `still N` | No hippo is yawning any more, after a round in which they began N yawns |
| `yawn X Y` | Her yawn begins, beside that hippo. This starts a round |

So look for spirals after a `circles` line. Here a pair of them has curled up by frame 275:

    tmp/main --route spirals.txt --start 160 --frames 240 --width 320 --out tmp/spirals

## What's proved
In short, the night keeps its rules. A hippo only catches a yawn that it can see, it always rests
between yawns, and its teeth gradually dull. She always gets her arm out in time, and keeps to her
route. The lake always falls still, and she always starts it again. Each frame is a whole picture,
but what it shows is only tested, and so are the spirals and the diary.

### The night, in detail
These hold on every lake and route, and with any `--drowse N`. The claims about one tick are in
src/night.stet, and those about whole rounds and stops are in src/rounds.stet. Both use the terms of
src/rules.stet.

- A hippo begins a yawn only if it's within sight of an open mouth, or she is yawning beside it. One
  that's rested and awake always catches a yawn at its widest, as far off as that yawn's teeth show.
- A hippo rests for at least ten ticks after each yawn. Only a gleam can draw that out.
- She brushes only a patient that's within reach and whose mouth is open, and that mouth is still
  open on the tick after her last stroke. A tooth takes three strokes, and once she's waiting, she
  starts one whenever there's time, unless she's on a `wake` stop.
- She keeps the stops in order, and finishes every one in the end. She leaves a `clean` stop just as
  she finishes the last of its four teeth, and a `wake` stop just as her yawn ends.
- Until the route is done, her patient is the hippo that's nearest to the stop that she's on, and
  she brushes nothing at a `wake` stop.
- Every tooth dulls on every tick until it's quite dull, apart from one that she has just finished.
- The lake always falls still, and she begins a yawn only when it's still.
- Beside her patient on a still lake, she drowses for exactly N ticks and then yawns. Only if N is 0
  or 1 can she wait longer, and only while her patient has nine or ten ticks of rest to come.
- She always starts a still lake again, and her yawn is caught nine ticks in, by her patient alone.
  The lake never stays still for more than N + 174 ticks, or for more than N + 10 once she has
  finished rowing (11 if N is 0).
- Without her work there are only rings: no hippo yawns twice in a round, and every hippo within
  sight of one that yawns does so too. That's proved for a herd with dull teeth that has all rested
  before the first hippo yawns. If N is 0 or 1, a round can begin before then, and isn't covered.
- Working out what she and the hippos do in a tick always ends, and never panics.

### The frames
Those proofs stop at the night's state, and say nothing of how it's drawn. Of the frames, this much
is proved:

- Each is a whole PPM picture of the width that was asked for.
- Painting one uses no clock or file, and no chance other than the seed.
- No index in this program's own code is out of range, and none of its arithmetic overflows, apart
  from the count of frames, which is checked as it runs and allows 2^56.

## What's only tested
Tests try the rest on examples, so they can miss a case.

- Waves circle near where she has worked, on four seeds, and the route above makes spirals. Both
  depend on the tuning.
- A route's file is read as described, with any mixture of line ends.
- The default night's frames match a checksum, so that they don't change by accident.
- The diary agrees with a slow watcher that does its own counting, on generated lakes, routes and
  drowses, and it changes no saved frame.
- She picks her patients as described, and reaches them while the waves are running.
- The hippos lie close enough together for a ring to reach them all, and doze after ten yawns.
- The frames show the night. Tests read the pixels, and find:
  - her arm at the tooth while she works and otherwise in the boat, on every frame of two films;
  - her head nodding and her lantern dimming as she drowses, and her mouth opening as she yawns;
  - pink open mouths, white clean tusks and yellow dull ones, and the twinkle in a shut mouth;
  - the ring at the distance that a gleam reaches, gold at each camera's scale on generated lakes
    and routes, and the pink of each yawn that begins on it;
  - paint that blooms around open mouths and dries to violet, and mist that drifts;
  - each hippo where it lies, lower when it dozes, and at the right scale for each camera.
- Hippos are drawn clear of each other and her boat, and all but her patient clear of her arm.
  That's tried on generated routes and drowses too, at the shore and with stops close together.
- Hippos settle beside her resting boat, and none swings to and fro. Each is followed from frame to
  frame, on generated lakes, routes and drowses.
- The `story` and `wide` cameras show the whole of every yawn, and `close` never loses her.
- Each option reaches the frames, printed and saved frames are the same, a terminal gets none, and a
  failed write is reported.

Placing the hippos and drawing back the camera aren't proved to end, and the libraries that the
command calls aren't proved never to panic. Nor is it proved that a hippo that's making room always
finds a gap, and the command would panic if one didn't. If making room took over 100,000 steps, that
frame would be painted with some hippos still too close. Nothing checks the look of the oars or the
bank.

## Changing it
NOTES.md lists the rules that a change has to keep. `stet test` runs the tests quickly, and a change
is ready when these pass:

    stet prove --thorough
    stet test --thorough --scripts

The night itself is worked out in src/night.stet, and src/film.stet turns it into frames. Most tests
are beside the module that they look at, and src/main.tests tries the command, option by option.
