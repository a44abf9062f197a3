#!/usr/bin/env python3
"""Runs the built program, $PROGRAM, on a full-length show and at the limits of its numbers."""
import hashlib
import os
import random
import resource
import subprocess
import time
from pathlib import Path

SETTINGS = """title "Large"
room -45
limit loudness -18
limit sound-jump 12
limit brightness 1500
limit light-jump 20
allow sound-cut 12
allow sound-fade 3
allow light-cut 50
allow light-fade 4
"""


def run(*arguments):
    """Returns what the program printed, with single spaces between its words."""
    start = time.monotonic()
    printed = subprocess.check_output([os.environ["PROGRAM"], *arguments], text=True)
    print(*arguments, f"took {time.monotonic() - start:.2f} s")
    return " ".join(printed.split())


def save_show(name, lines):
    Path(name).write_text(SETTINGS + "\n".join(lines) + "\n")


def clock(seconds):
    """A cue's time, as a show file has it."""
    return f"{int(seconds // 60)}:{seconds % 60:05.2f}"


def digest(folder):
    """Identifies a plan. The expected ones came from a planner that mixed every step in full,
    and separate scripts then put back its needless changes and gave each bang one line."""
    saved = Path(folder, "show.txt").read_bytes() + Path(folder, "guide.txt").read_bytes()
    return hashlib.sha256(saved).hexdigest()[:16]


def two_busy_hours():
    """Unbroken music, 600 effects, and 1,200 light cues that each move 20 of 120 lamps."""
    rng = random.Random(1)
    Path("sounds/music.raw").write_bytes(rng.randbytes(120 * 48000 * 4))
    Path("sounds/effect.raw").write_bytes(rng.randbytes(4 * 48000 * 4))
    lines = ["rate 48000", "channels 2", "lamp exit 10 preset 100 safety"]
    lines += [f"lamp l{lamp} 25" for lamp in range(120)]
    for at in range(0, 7200, 6):
        if at % 120 == 0:
            level = rng.randint(-30, -10)
            lines.append(f'{clock(at)} sound M{at} music.raw level {level} "Music"')
        if at % 12 == 0:
            level = rng.randint(-25, 0)
            lines.append(f'{clock(at)} sound S{at} effect.raw level {level} "Effect"')
        moves = " ".join(f"l{lamp}={rng.randint(0, 100)}" for lamp in rng.sample(range(120), 20))
        lines.append(f'{clock(at)} light L{at} exit=100 {moves} "Lights"')
    save_show("busy", lines + ["2:00:00 end"])

    planned = run("plan", "busy", "sounds", "busy-out")
    assert planned.endswith("AS REVISED " + run("measure", "busy-out/show.txt", "sounds"))
    assert Path("busy-out/show.txt").read_text().count("exit=100") == 1200
    assert digest("busy-out") == "515b73f794dbc3b1"

    for cores in "1", "3":
        os.environ["STET_CORES"] = cores
        assert run("plan", "busy", "sounds", f"busy-{cores}") == planned
        assert digest(f"busy-{cores}") == digest("busy-out")
    del os.environ["STET_CORES"]


def a_day_of_level_cues():
    """One sound that outlasts the longest show, with a level cue every five seconds."""
    rng = random.Random(1)
    Path("sounds/day.raw").write_bytes(rng.randbytes(25 * 3600 * 100 * 2))
    lines = ["rate 100", "channels 1", '0:00 sound S1 day.raw "Music"']
    for at in range(5, 86400, 5):
        level, fade = rng.randint(-40, 0), rng.choice([0, 0.5, 2, 8])
        lines.append(f'{clock(at)} level V{at} S1 {level} fade {fade} "Change"')
    save_show("day", lines + ['23:59:58 stop X1 S1 fade 2 "Out"', "24:00:00 end"])

    planned = run("plan", "day", "sounds", "day-out")
    assert planned.endswith("AS REVISED " + run("measure", "day-out/show.txt", "sounds"))
    assert '23:59:58.00 stop X1 S1 fade 2 "Out"' in Path("day-out/show.txt").read_text()

    os.environ["STET_CORES"] = "1"
    assert run("plan", "day", "sounds", "day-1") == planned
    del os.environ["STET_CORES"]


def a_day_of_bangs():
    """A door that slams every 1.25 seconds, for the whole of the longest show."""
    Path("sounds/door.raw").write_bytes(b"@@" * 5)
    lines = ["rate 100", "channels 1"]
    for at in range(0, 8640000, 125):
        lines.append(f'{clock(at / 100)} sound S{at} door.raw "A door slams"')
    Path("bangs").write_text(SETTINGS.split("allow")[0] + "\n".join(lines) + "\n24:00:00 end\n")

    run("plan", "bangs", "sounds", "bangs-out")
    guide = Path("bangs-out/guide.txt").read_text()
    assert guide.count("A door slams") == guide.count("Sudden loud sound") == 69120


def every_limit_at_once():
    """The most sounds, at full scale in the widest format, at the end of the longest show."""
    Path("sounds/full.raw").write_bytes(b"\x00\x80" * 2 * 192000 * 8)
    lines = ["rate 192000", "channels 8", "lamp sun 1000000", '0:01 light L1 sun=100 "Sun"']
    lines += [f'23:59:58 sound S{n} full.raw "Roar"' for n in range(128)]
    save_show("extreme", lines + ["24:00:00 end"])

    as_written = run("measure", "extreme", "sounds")
    assert "loudness 42.1 dB 23:59:58.09" in as_written  # 20 log10(128)
    assert "sound jump 87.1 dB 23:59:58.09" in as_written
    assert "brightness 1000000 lux 0:01.00" in as_written

    # Each of the planner's steps mixes all 128 again, so it gets a shorter sound.
    os.truncate("sounds/full.raw", 2 * 19200 * 8)
    revised = run("plan", "extreme", "sounds", "extreme-out").split("AS REVISED")[1]
    assert "brightness 500000 lux 0:04.99" in revised
    assert digest("extreme-out") == "29338f6cacd39c17"


def more_files_than_can_be_open():
    """300 different sounds, with room to keep some of their files open, and then with none."""
    lines = ["rate 48000", "channels 1"]
    for n in range(300):
        Path(f"sounds/{n}.raw").write_bytes((100 * n).to_bytes(2, "little") * 9600)
        lines.append(f'{clock(n)} sound S{n} {n}.raw "Beep"')
    save_show("many", lines + ["5:00 end"])

    planned = run("plan", "many", "sounds", "many-out")
    assert "loudness -0.8 dB 4:59.09" in planned  # 20 log10(29,900 / 32,768)
    resource.setrlimit(resource.RLIMIT_NOFILE, (100, 100))
    os.environ["STET_CORES"] = "2"
    assert run("plan", "many", "sounds", "many-again") == planned


os.mkdir("sounds")
two_busy_hours()
a_day_of_level_cues()
a_day_of_bangs()
every_limit_at_once()
more_files_than_can_be_open()
