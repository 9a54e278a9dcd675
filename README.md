# Night Rounds Among Hippos

A command that paints a short film as PPM frames. Yawns ripple across a dark lake of about 800
hippos, and a hygienist rows after them. Each tooth that she cleans carries its owner's yawn farther
through the mist, until the rings tear and curl into spirals. When the lake falls still, she nods,
yawns, and starts it again.

## Running it

    stet build                    # builds tmp/main
    tmp/main --out tmp/frames     # 00000.ppm to 00719.ppm: a minute at 12 frames a second, 1.2 GB
    tmp/main --start 352 --frames 1 --width 1920 > tmp/spirals.ppm
    tmp/main --start 359 --frames 1 --camera close > tmp/patient.ppm

Without `--out`, the frames are printed one after another, for a player or an encoder to read.
With it, frames of the same number that are already in the folder are replaced.

| Option | Default | |
|-|-|-|
| `--out FOLDER` | | where to save the frames |
| `--frames N` | 720 | how many to paint |
| `--start N` | 0 | the first one's number. Getting there takes about a second for every 2,000 |
| `--seed N` | 1 | chooses the lake |
| `--width N` | 960 | 16 to 16,384 pixels. The height is three fifths of it |
| `--camera NAME` | story | `story` leans in for her yawn, `wide` shows the whole lake, and `close` follows her |

It exits with 2 for a wrong option, and with 1 if a frame can't be written.

In the default night she first yawns near frame 55, and one ring crosses the lake. Her second yawn,
near 220, grows into spirals by 350. The hippos have dozed off by 660, and she begins again.

## How the night works
A tick is one frame, and a length is the closest that two hippos lie.

- **A yawn** lasts 16 ticks, and the mouth is open from tick 3 through 13. Ten ticks of rest follow.
- **The mist** hides a dull yawn beyond 1.75 lengths. Each of the four teeth adds 1.25 when it's
  newly cleaned, which fades over 500 ticks. A gold ring shows how far a gleam reaches.
- **A gleam dazzles** a resting hippo, which starts its rest over. That's what tears the waves.
- **A hippo dozes** after ten yawns, and sinks a little, until the lake is still.
- **She** needs three ticks for a tooth, and stays with a patient until all four are done. For the
  next, she likes dull teeth about eleven lengths off, ahead of the wave and away from the shore.
- **The pigments** are rose madder and coral, drying through cobalt violet to ultramarine, on indigo.

## What's proved
These hold for every lake and every tick. The claims about one tick are in src/night.stet, and those
about whole rounds are in src/rounds.stet. Both use the terms of src/rules.stet.

- A hippo begins a yawn only if it's within sight of an open mouth, or she is yawning beside it. One
  that's rested and awake always catches a yawn at its widest, as far off as that yawn's teeth show.
- A hippo rests for at least ten ticks after each yawn. Only a gleam can draw that out.
- She brushes only a patient that's within reach and whose mouth is open, and that mouth is still
  open on the tick after her last stroke. A tooth takes three strokes, and once she's waiting, she
  starts one whenever there's time.
- Every tooth dulls on every tick until it's quite dull, apart from one that she has just finished.
- The lake always falls still, and she begins a yawn only when it's still.
- She always starts it again, and her yawn is always caught, by her patient alone. That takes at
  most 40 ticks if she has finished rowing, and 204 from anywhere on the lake.
- Without her work there are only rings. If a rested herd with dull teeth is left alone after one
  yawn, no hippo yawns twice, and every hippo within sight of one that yawned has yawned too.
- A tick always ends, and never panics.

Those proofs stop at the night's state, and say nothing of how it's drawn. Of the frames, this much
is proved:

- Each is a whole PPM picture of the width that was asked for.
- Making one uses no clock, file or chance other than the seed.
- No index in this program's own code is out of range, and none of its arithmetic overflows, apart
  from the count of frames, which is checked as it runs and allows 2^56.

## What's only tested
- That waves circle near where she has worked, on four seeds. It depends on the tuning.
- That she picks her patients as described, and reaches them while the waves are running.
- That the hippos lie close enough together for a ring to reach them all, and doze after ten yawns.
- What the frames show. Tests read the pixels, and find:
  - her arm at the tooth while she works and otherwise in the boat, on every frame of two films;
  - her own mouth opening as she yawns;
  - pink open mouths, white clean tusks and yellow dull ones, and the twinkle in a shut mouth;
  - the gold ring at the distance that a gleam reaches;
  - paint that blooms around open mouths and dries to violet, and mist that drifts;
  - each hippo where it lies, lower when it dozes, and at the right scale for each camera.
- That hippos are drawn clear of each other and her boat, and all but her patient clear of her arm.
- That the `story` camera shows the whole of every yawn, and that `close` never loses her.
- The command: each option reaches the frames, printed and saved frames are the same, a terminal
  gets none, and a failed write is reported.

Placing the hippos and drawing back the camera aren't proved to end, and the libraries that the
command calls aren't proved never to panic. Nothing checks the look of the oars or the bank, her
nodding, or the dimming of her lantern.
