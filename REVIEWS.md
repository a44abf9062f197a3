# Reviews

## 2027-01-08, at 8fbb89d

Three bugs were found. None of them costs the audience a warning or dims a safety lamp.

What was tried, with no other fault:
- About 7,900 generated shows of up to 30 cues, with every kind of cue, ties and interrupted fades,
  against a separate plain scan with exact fractions for light. The peaks and surprises matched
  before and after revision, each moment over a limit had a warning under its own scene, no sound
  was turned up, and one core gave the same report as four.
- Odd names, texts, times and fades. WAV files with extra chunks, cut short or with no length.
  Links, pipes, an OUT that exists, a report to a full disk, and planning a saved show again.
- Sounds that were removed, replaced, cut short or edited during a run.
- 24 hours with 128 and 129 sounds at 192 kHz in 8 channels, a million lux, 100,000 light cues,
  20,000 scenes, and one file played eight times at once.

### Bugs, worst first

Each show here, and in the next section, begins with these lines:

    title "T"
    rate 8000
    channels 1
    room -35
    limit loudness -18
    limit sound-jump 12
    limit brightness 900
    limit light-jump 40

The bugs' shows also have these:

    allow sound-cut 20
    allow sound-fade 3
    allow light-cut 50
    allow light-fade 4

**1. A plan keeps large changes to a cue that needs none.** music.raw is 48,000 samples of 3000.
crash.raw has 12,000, and sample `i` is `int(30000 * 0.97 ** (i // 80))`.

    0:03 sound S1 music.raw fade 1 "Music"
    0:03.5 sound S2 crash.raw level -6 "Crash"
    0:30 end

- Right: S1 stays as written, since NOTES.md says that "needless change is given back". With S1 as
  written and S2 as planned (`level -18 fade 0.25`), `measure` says "Nothing is over a limit."
- Seen: `plan` also changes S1, with `level 0 -> -8 dB, fade 1 -> 1.25 s`. The whole of the music
  loses 8 dB for nothing.

Light does the same:

    lamp a 700 preset 60
    lamp c 300 preset 100
    0:01 light L1 c=30 fade 1 "Dusk"
    0:02 light L2 a=0 "Night"
    0:30 end

- Right: L1 stays as written. With just L2's planned fade of 1.25 s, nothing is over a limit, and
  the light jump peaks at 34 lux.
- Seen: L1 also gets `fade 1 -> 3.25 s`, and the jump peaks at 40 lux.

Of 8,681 generated shows with one to four cues, 21 had a changed cue that could be put back whole
with nothing over a limit.

**2. A long flicker takes 100 seconds to plan.** This is an hour of firelight:

    lamp wash 700 preset 80
    lamp fire 800
    TIME light L{i} fire={10 + i * 37 % 91} fade 0.2 "Fire"
    2:00:00 end

The third line is repeated for `i` from 0 to 35,999, and TIME is `i` tenths of a second.

- Right: a plan within seconds. With `fade 0.1`, the same cues take 0.6 s. README.md warns of no
  slow case for light.
- Seen: 100 s, with nothing printed meanwhile. A like show with a third as many cues takes 16 s.

README.md does say that interrupted fades of a sound are "slower", but not by how much. Ten minutes
of noise from -16,000 to 16,000, with 3,000 level cues a tenth of a second apart, each to
`-(i * 3 % 7)` dB, takes 48 s with `fade 0.2` and 0.13 s with `fade 0.1`.

**3. On a very slow fade, a peak's time is a few hundredths early.**

    lamp a 900 preset 100
    lamp b 901
    0:00 light L1 a=0 b=100 fade 1800 "Sunset"
    31:00 end

- Right: 901 lux at 14:59.99, and over for 960.01 s. The sum first reaches 900.5 lux at step 90,000
  of 180,000, and SPEC.md says that peaks and their positions "match a plain scan exactly".
- Seen: `measure` gives 901 lux at 14:59.96, and over for 960.04 s. The light jump's peak is as
  early.

### Known gaps, for the owner to decide

README.md or NOTES.md allows each of these. Each was tried, and could hurt or mislead someone.
- **A sound that's misread gets "No surprises."** A second of big-endian samples at -6 dB (the bytes
  `40 00`) in a .raw file reads as -54.2 dB. A WAV whose header counts only its silent first second
  is measured without the loud second that follows. Neither gets a message.
- **A plan can add a jolt.** Take `allow light-cut 50`, `lamp a 1200 preset 100`,
  `0:05 light L a=100 "Day"` and `1:00 end`. The plan adds a sudden drop of 180 lux to a steady
  stage, which is still too bright for the whole minute. The guide lists both.
- **A tiny cue can be blamed for a bright stage.** With a preset of 1,000 lux, and a lamp of 1 lux
  that's lit at 0:30, the guide says "0:00 to 1:00  Bright light: A candle".
- **One bang can still have two lines,** which is the open question in NOTES.md. A second of samples
  of 6000 at 0:01.98 gives "0:01 to 0:03  Sudden sound" and "0:02 to 0:04  Sudden loud sound".
- **A sound that's edited during a run isn't noticed if its size and time are kept.** The plan is
  saved, with exit code 0.
