# Reviews

The four bugs below have since been fixed, and so has the gap of a bang with two lines. A sound's
interrupted fades, which the first review mentions under its second bug, are still slow.

## 2027-01-08, at 8fbb89d

Three bugs were found. None of them costs the audience a warning or dims a safety lamp.

What was tried, with no other fault:
- About 7,900 generated shows of up to 30 cues, with every kind of cue, ties and interrupted fades,
  against a separate plain scan with exact fractions for light. The peaks and surprises matched
  before and after revision, each moment over a limit had a warning under its own scene, no sound
  was turned up, and one core gave the same report as four.
- Odd names, texts, times and fades. WAV files with extra chunks, cut short or with no length.
  Links, pipes, an OUT that exists, a report to a full disk, and planning a saved show again.
- Sounds that were removed, replaced, cut short or edited during a run.
- 24 hours with 128 and 129 sounds at 192 kHz in 8 channels, a million lux, 100,000 light cues,
  20,000 scenes, and one file played eight times at once.

### Bugs, worst first

Each show here, and in the next section, begins with these lines:

    title "T"
    rate 8000
    channels 1
    room -35
    limit loudness -18
    limit sound-jump 12
    limit brightness 900
    limit light-jump 40

The bugs' shows also have these:

    allow sound-cut 20
    allow sound-fade 3
    allow light-cut 50
    allow light-fade 4

**1. A plan keeps large changes to a cue that needs none.** music.raw is 48,000 samples of 3000.
crash.raw has 12,000, and sample `i` is `int(30000 * 0.97 ** (i // 80))`.

    0:03 sound S1 music.raw fade 1 "Music"
    0:03.5 sound S2 crash.raw level -6 "Crash"
    0:30 end

- Right: S1 stays as written, since NOTES.md says that "needless change is given back". With S1 as
  written and S2 as planned (`level -18 fade 0.25`), `measure` says "Nothing is over a limit."
- Seen: `plan` also changes S1, with `level 0 -> -8 dB, fade 1 -> 1.25 s`. The whole of the music
  loses 8 dB for nothing.

Light does the same:

    lamp a 700 preset 60
    lamp c 300 preset 100
    0:01 light L1 c=30 fade 1 "Dusk"
    0:02 light L2 a=0 "Night"
    0:30 end

- Right: L1 stays as written. With just L2's planned fade of 1.25 s, nothing is over a limit, and
  the light jump peaks at 34 lux.
- Seen: L1 also gets `fade 1 -> 3.25 s`, and the jump peaks at 40 lux.

Of 8,681 generated shows with one to four cues, 21 had a changed cue that could be put back whole
with nothing over a limit.

**2. A long flicker takes 100 seconds to plan.** This is an hour of firelight:

    lamp wash 700 preset 80
    lamp fire 800
    TIME light L{i} fire={10 + i * 37 % 91} fade 0.2 "Fire"
    2:00:00 end

The third line is repeated for `i` from 0 to 35,999, and TIME is `i` tenths of a second.

- Right: a plan within seconds. With `fade 0.1`, the same cues take 0.6 s. README.md warns of no
  slow case for light.
- Seen: 100 s, with nothing printed meanwhile. A like show with a third as many cues takes 16 s.

README.md does say that interrupted fades of a sound are "slower", but not by how much. Ten minutes
of noise from -16,000 to 16,000, with 3,000 level cues a tenth of a second apart, each to
`-(i * 3 % 7)` dB, takes 48 s with `fade 0.2` and 0.13 s with `fade 0.1`.

**3. On a very slow fade, a peak's time is a few hundredths early.**

    lamp a 900 preset 100
    lamp b 901
    0:00 light L1 a=0 b=100 fade 1800 "Sunset"
    31:00 end

- Right: 901 lux at 14:59.99, and over for 960.01 s. The sum first reaches 900.5 lux at step 90,000
  of 180,000, and SPEC.md says that peaks and their positions "match a plain scan exactly".
- Seen: `measure` gives 901 lux at 14:59.96, and over for 960.04 s. The light jump's peak is as
  early.

### Known gaps, for the owner to decide

README.md or NOTES.md allows each of these. Each was tried, and could hurt or mislead someone.
- **A sound that's misread gets "No surprises."** A second of big-endian samples at -6 dB (the bytes
  `40 00`) in a .raw file reads as -54.2 dB. A WAV whose header counts only its silent first second
  is measured without the loud second that follows. Neither gets a message.
- **A plan can add a jolt.** Take `allow light-cut 50`, `lamp a 1200 preset 100`,
  `0:05 light L a=100 "Day"` and `1:00 end`. The plan adds a sudden drop of 180 lux to a steady
  stage, which is still too bright for the whole minute. The guide lists both.
- **A tiny cue can be blamed for a bright stage.** With a preset of 1,000 lux, and a lamp of 1 lux
  that's lit at 0:30, the guide says "0:00 to 1:00  Bright light: A candle".
- **One bang can still have two lines,** which is the open question in NOTES.md. A second of samples
  of 6000 at 0:01.98 gives "0:01 to 0:03  Sudden sound" and "0:02 to 0:04  Sudden loud sound".
- **A sound that's edited during a run isn't noticed if its size and time are kept.** The plan is
  saved, with exit code 0.

## 2027-01-08, at 513ef33

This looked where the review above didn't. One more bug was found, and it only costs time. The code
hasn't changed since that review, so its three bugs stand.

What was tried, with no other fault:
- 5,000 generated shows of up to 16 cues, against a separate model of each surprise's causes and
  kind, the guide's lines, and the rows under CHANGES and SAFETY LAMPS LOWERED. Causes of light
  that tie exactly weren't compared.
- The same shows kept their plans with the lamps declared in reverse, on 1 to 7 cores. Their sounds
  kept theirs when moved later by up to an hour, or put two seconds before another show's.
- 3,000 shows of one to three cues, against a search for a change to one cue that clears them.
- A two-hour track under 2,000 effects or with 500 level cues, a doubled track, a steady hum, a
  loop of 3,500 cues, 500 light cues at a time, a two-hour fade, and the musical with low limits
  or large allowances. The slowest took 11 s to plan.
- A bang at the end of a 5 GB .raw file and a 4 GB WAV. Odd paths for OUT, and joined emoji in names.
- 360 plans that were each sent a signal. OUT was always whole or absent, though three that were
  stopped left something else beside it.

### Bugs

**1. With 14 tracks to a song, one more song takes planning from 7 seconds to 8 minutes.** Take the
sounds that slow/make_musical.py makes, its show's first 12 lines, which are the settings, and:

    TIME sound M{n}.{j} song{(n + j) % 30}.raw level -8 "Song {n}"
    1:48:00 end

The first line is repeated for `n` from 0 to 26 and `j` from 0 to 13, and TIME is `4 * n` minutes.

- Right: a plan within seconds. With 26 songs, ending at 1:44:00, it takes 7 s, and so do 30 songs
  of 13 tracks. README.md warns only of "dozens of sounds at once", and of very low limits.
- Seen: 486 s on four cores, with nothing printed meanwhile, though `measure` takes 1.3 s. The first
  26 songs get the same changes either way. With 30 songs, it was stopped after 570 s.

### Known gaps, for the owner to decide

README.md or NOTES.md allows each of these. Each was tried, and could hurt or mislead someone. The
shows begin with the same eight lines as in the review above, and end at 0:30 unless it says so.
- **A bang from one speaker of eight is missed,** since the channels are averaged. A second of
  samples of 6000 reads -14.7 dB in a mono show, and is both loud and sudden. In one channel of
  eight it reads -23.8 dB, and "Nothing is over a limit."
- **A plan can make a flash last longer, and no lower.** Take `allow light-fade 4`,
  `lamp wash 500 preset 100` and `lamp flash 1200`, with `flash=100` at 0:01 and `flash=0` at
  0:01.1. Both peaks stay as they were, but the stage is too bright for 1.56 s in place of 0.1 s.
- **A calm scene is warned of another scene's gunshot.** A minute of samples of 6000, fading in
  over 10 s, has half a second of 30000 over it at 0:50, and the show ends at 1:00. A scene from
  0:20 to 0:40 gets "0:06 to 1:00  Loud sound: Music; A gunshot".
- **A faint sound is faded for a bang that it hardly adds to.** The rule of a quarter share is only
  for cuts. Take `allow sound-fade 3`, six seconds of samples of 100 at 0:01 with `level -20`, and
  half a second of 30000 at 0:03.5. The first, at -70 dB, gets a 3 s fade, which would swallow a
  narrator's first words. `measure` prints the same report with that fade as without it.
- **A fade isn't tried for a stage that's too bright.** Take `allow light-cut 50`,
  `allow light-fade 4`, `lamp a 1000 preset 60` and `lamp b 1000`, with `b=100` at 0:01,
  `a=0 fade 1` at 0:02 and `b=80 fade 1` at 0:03. The plan changes two cues, and leaves 1,000 lux
  and a warning. Changing just the first to `b=60 fade 2` leaves nothing over a limit. Two of the
  3,000 small shows were like this.
- **The cue that snaps a safety lamp down may not be listed.** With `lamp aisle 20 preset 100 safety`,
  `aisle=0 fade 600` at 0:01, `aisle=5` at 0:02 and an end at 11:00, the lamp falls from nearly
  full to 5% at once. Only the slow fade has a row.
