"""Makes the demo's raw sounds in the folder that's named on the command line."""
import random
import struct
import sys
from math import exp, sin, tau
from pathlib import Path

RATE = 48000
TUNE = [262, 330, 392, 330, 294, 350, 440, 392]
noise = random.Random(1).uniform

# Each sound's length in seconds, and its waveform at a time t.
SOUNDS = {
    "music": (18, lambda t: 0.12 * exp(-3 * (t % 0.5)) * sin(tau * TUNE[int(2 * t) % 8] * t)),
    "bell": (2, lambda t: 0.5 * exp(-3 * t) * sin(tau * 880 * t)),
    "rain": (19, lambda t: 0.07 * min(1, (19 - t) / 3) * noise(-1, 1)),
    "thunder": (6, lambda t: min(1, (6 - t) / 3) * (0.7 * sin(tau * 50 * t) + noise(-0.3, 0.3))),
}

folder = Path(sys.argv[1])
folder.mkdir(parents=True, exist_ok=True)
for name, (seconds, wave) in SOUNDS.items():
    samples = (round(32767 * wave(frame / RATE)) for frame in range(seconds * RATE))
    (folder / f"{name}.raw").write_bytes(b"".join(struct.pack("<hh", s, s) for s in samples))
