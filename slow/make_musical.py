"""Makes a two-hour musical to time the program on: FOLDER/show.txt, and 1.9 GB in FOLDER/sounds.
FOLDER/levels.txt is the same show, with ten level cues and a stop on each song.
FOLDER/tracks27.txt and tracks30.txt have just that many songs, with 14 tracks to each.

Usage: python3 make_musical.py FOLDER
"""
import math
import random
import sys
from array import array
from pathlib import Path

RATE = 48000
FRAME_BYTES = 4
SONG_SECONDS = 240
SHOW_SECONDS = 30 * SONG_SECONDS

SETTINGS = f"""title "The Musical"
rate {RATE}
channels 2
room -45
limit loudness -22
limit sound-jump 9
limit brightness 1400
limit light-jump 15
allow sound-cut 12
allow sound-fade 3
allow light-cut 50
allow light-fade 4
"""

rng = random.Random(1)


def make_palette():
    """A second of a noisy chord, at each level from 0 to -50 dB."""
    chord = [
        sum(5000 * math.sin(i // 2 * math.tau * hz / RATE) for hz in (110, 277, 659))
        + rng.uniform(-15000, 15000)
        for i in range(2 * RATE)
    ]
    gains = [10 ** (-cut / 20) for cut in range(51)]
    return [array("h", [int(x * gain) for x in chord]).tobytes() for gain in gains]


def save_sound(path, palette, seconds, notes):
    """Each note is a length of under a second, and how many dB it's below the loudest."""
    size = int(seconds * RATE) * FRAME_BYTES
    sound = bytearray()
    while len(sound) < size:
        length, cut = next(notes)
        frames = int(length * RATE)
        start = rng.randrange(RATE - frames)
        sound += palette[min(cut, 50)][start * FRAME_BYTES : (start + frames) * FRAME_BYTES]
    path.write_bytes(sound[:size])


def song():
    while True:
        for passage in (rng.randint(16, 26), rng.randint(0, 8)):
            for _ in range(rng.randint(40, 120)):
                yield rng.uniform(0.1, 0.4), passage + rng.randint(0, 4)


def ambience():
    level = rng.randint(18, 28)
    while True:
        yield rng.uniform(0.3, 0.8), level + rng.randint(0, 2)


def effect():
    cut, decay = rng.uniform(0, 8), rng.uniform(0.05, 0.6)
    while True:
        yield 0.05, int(cut)
        cut += decay


def cues():
    """Yields each cue's time in hundredths of a second, and the rest of its line."""
    for n in range(30):
        at = n * SONG_SECONDS * 100
        yield at, f'scene {n} "Scene {n}"'
        yield at, f'sound A{n} ambience{n % 10}.raw level {-rng.randint(0, 6)} "Ambience {n % 10}"'
        yield at, f'sound M{n} song{n}.raw level {-rng.randint(0, 4)} "Song {n}"'
    for n in range(600):
        at, file = rng.randrange((SHOW_SECONDS - 8) * 100), rng.randrange(80)
        yield at, f'sound S{n} effect{file}.raw level {-rng.randint(0, 12)} "Effect {file}"'
    for n in range(1200):
        at, lamps = rng.randrange((SHOW_SECONDS - 5) * 100), rng.sample(range(120), rng.randint(5, 60))
        look = rng.randint(20, 90)
        moves = " ".join(f"l{lamp}={max(0, min(100, look + rng.randint(-30, 30)))}" for lamp in lamps)
        fade = rng.choice([0, rng.randint(0, 20) / 10, rng.randint(0, 50) / 10])
        yield at, f'light L{n} {moves} fade {fade} "Look {n}"'


def level_cues():
    for n in range(30):
        start = n * SONG_SECONDS * 100
        for number, at in enumerate(sorted(rng.sample(range((SONG_SECONDS - 10) * 100), 10))):
            level, fade = -rng.randint(0, 10), rng.choice([0, 0.5, 2, 5])
            yield start + at, f'level V{n}.{number} M{n} {level} fade {fade} "Verse {number}"'
        yield start + (SONG_SECONDS - 10) * 100, f'stop X{n} M{n} fade 5 "Song out"'


def tracks(songs):
    for n in range(songs):
        for j in range(14):
            yield n * SONG_SECONDS * 100, f'sound M{n}.{j} song{(n + j) % 30}.raw level -8 "Song {n}"'


def save_show(path, lamps, running_order):
    lines = lamps.copy()
    for at, rest in sorted(running_order, key=lambda cue: cue[0]):
        lines.append(f"{at // 6000}:{at // 100 % 60:02}.{at % 100:02} {rest}")
    path.write_text(SETTINGS + "\n".join(lines) + "\n2:00:00 end\n")


def main(folder):
    sounds = folder / "sounds"
    sounds.mkdir(parents=True)
    palette = make_palette()
    for n in range(30):
        save_sound(sounds / f"song{n}.raw", palette, SONG_SECONDS, song())
    for n in range(10):
        save_sound(sounds / f"ambience{n}.raw", palette, SONG_SECONDS, ambience())
    for n in range(80):
        save_sound(sounds / f"effect{n}.raw", palette, rng.uniform(1, 8), effect())

    lamps = [f"lamp l{n} 10 preset 100 safety" for n in range(4)]
    lamps += [f"lamp l{n} {rng.randint(10, 40)}" for n in range(4, 120)]
    running_order = list(cues())
    save_show(folder / "show.txt", lamps, running_order)
    save_show(folder / "levels.txt", lamps, running_order + list(level_cues()))
    for songs in 27, 30:
        save_show(folder / f"tracks{songs}.txt", [], tracks(songs))


if __name__ == "__main__":
    main(Path(sys.argv[1]))
