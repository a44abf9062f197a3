#!/usr/bin/env python3
"""Times the built program, $PROGRAM. It counts the processor's time, and compares each show with a
like one, so that a slow or busy machine doesn't matter."""
import math
import os
import random
import resource
import subprocess
from pathlib import Path

SETTINGS = """title "T"
rate 8000
channels 1
room -35
limit loudness -18
limit sound-jump 12
limit brightness 900
limit light-jump 40
allow sound-cut 20
allow sound-fade 3
allow light-cut 50
allow light-fade 4
"""


def seconds_to_plan(name, lines, limit=120):
    Path(name).write_text(SETTINGS + "\n".join(lines) + "\n")
    whole = int(limit) + 1
    process = subprocess.Popen(
        [os.environ["PROGRAM"], "plan", name, "sounds", f"{name}-out"],
        stdout=subprocess.DEVNULL,
        preexec_fn=lambda: resource.setrlimit(resource.RLIMIT_CPU, (whole, whole)),
    )
    _, status, usage = os.wait4(process.pid, 0)
    seconds = usage.ru_utime + usage.ru_stime
    print(f"{name} took {seconds:.1f} s of {whole}, and {usage.ru_maxrss // 1024} MB")
    assert status == 0, f"{name} failed or ran out of time"
    return seconds


def flicker(levels, fade, lux=800):
    """Cues that are a tenth of a second apart."""
    lines = ["lamp wash 700 preset 80", f"lamp fire {lux}"]
    for i, level in enumerate(levels):
        lines.append(f'{i // 600}:{i % 600 / 10:04.1f} light L{i} fire={level} fade {fade} "Fire"')
    return lines


def an_hour_of_firelight():
    levels = [10 + i * 37 % 91 for i in range(36000)]
    finished = seconds_to_plan("fire-0.1", flicker(levels, 0.1) + ["2:00:00 end"])
    seconds_to_plan("fire-0.2", flicker(levels, 0.2) + ["2:00:00 end"], limit=15 * finished)


def flickers_take_time_in_proportion():
    """Eight times the cues would take 64 times as long, if each had to look at all the rest."""
    rng = random.Random(1)
    for kind, lux, has_blackout in ("harsh", 800, False), ("calm", 30, False), ("cut-off", 30, True):
        fade, limit = rng.randint(11, 25) / 100, 120
        for minutes in 8, 64:
            lines = flicker([rng.randint(0, 100) for _ in range(600 * minutes)], fade, lux)
            if has_blackout:
                lines.append(f'{minutes}:00 light B wash=0 "Blackout"')
            limit = 20 * seconds_to_plan(f"{kind}-{minutes}", lines + [f"{minutes}:10 end"], limit)


def songs(count, tracks, minutes):
    """Songs that follow on from each other, whose tracks all need a cut of about 5 dB."""
    rng = random.Random(1)
    for track in range(tracks):
        Path(f"sounds/{track}.raw").write_bytes(rng.randbytes(minutes * 60 * 8000 * 2))
    level = round(-8 - 10 * math.log10(tracks))
    return [
        f'{minutes * song}:00 sound M {track}.raw level {level} "Song"'
        for song in range(count)
        for track in range(tracks)
    ] + [f"{minutes * count}:00 end"]


def songs_of_14_tracks():
    """The products of 26 four-minute songs fit in the sketch, and those of 27 don't."""
    fitting = seconds_to_plan("songs-26", songs(26, 14, 4))
    for count in 27, 30:
        seconds_to_plan(f"songs-{count}", songs(count, 14, 4), limit=3 * fitting)


def crowds_take_time_in_proportion():
    """A show that's twice too large for the sketch, against one that takes a quarter of it."""
    rng = random.Random(1)
    for tracks in rng.randint(6, 12), rng.randint(13, 20):
        minutes = rng.randint(1, 4)
        count = (16 << 20) // (tracks * (tracks + 1) // 2 * 6000 * minutes)
        short = seconds_to_plan(f"{tracks}-short", songs(count, tracks, minutes))
        seconds_to_plan(f"{tracks}-long", songs(8 * count, tracks, minutes), limit=24 * short)


os.mkdir("sounds")
an_hour_of_firelight()
flickers_take_time_in_proportion()
songs_of_14_tracks()
crowds_take_time_in_proportion()
