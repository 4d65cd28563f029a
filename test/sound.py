#!/usr/bin/env -S python3 -B
"""Listens to the page: what it would send to the loudspeaker is recorded, and measured."""
import cmath

from chromium import open_page

SAMPLE_RATE = 8000

# The recorder's clock goes by frames, so that a slow machine makes much the same recording.
RECORDER = f"""
window.AudioContext = function () {{
  window.recorder = new OfflineAudioContext(1, 30 * {SAMPLE_RATE}, {SAMPLE_RATE})
  let frames = 0
  const tick = () => {{ frames += 1; requestAnimationFrame(tick) }}
  tick()
  return Object.defineProperty(recorder, "currentTime", {{ get: () => frames / 60 }})
}}
"""

# A pentatonic scale from the G below middle C, with a note for each 20 cm from the west end.
SCALE = [196 * 2 ** (octave + step / 12) for octave in range(3) for step in (0, 2, 4, 7, 9)]


def record_a_run(tab):
    """Plays the first lap's eastward run once, and gives the sound with its silences cut out."""
    tab.click("Next run")
    tab.click("Previous run")
    assert tab.text(".play") == "Pause" and tab.text(".readout span").endswith("eastward")
    tab.wait_until("the run is over", lambda: tab.text(".play") == "Play")
    return tab.run("recorder.startRendering().then(all => [...all.getChannelData(0).filter(x => x)])")


def loudest_note(sound):
    def power(pitch):
        turn = cmath.exp(-2j * cmath.pi * pitch / SAMPLE_RATE)
        moments = [sound[at : at + 400] for at in range(0, len(sound), 400)]
        return sum(abs(sum(x * turn**i for i, x in enumerate(moment))) ** 2 for moment in moments)

    return max(range(len(SCALE)), key=lambda note: power(SCALE[note]))


def notes_by_third(sound):
    third = len(sound) // 3
    assert third > 0, "there was no sound"
    return [loudest_note(sound[part * third : (part + 1) * third]) for part in range(3)]


# An eastward run is a rising scale, which can be heard and doesn't clip.
with open_page(RECORDER) as tab:
    tab.click("Sound")
    sound = record_a_run(tab)
    assert 0.02 < max(map(abs, sound), default=0) < 1
    notes = notes_by_third(sound)
    assert notes[0] < notes[1] < notes[2], notes

# In the spotlight, only the chosen cell sounds, at the note for its favorite place.
with open_page(RECORDER) as tab:
    tab.click("Sound")
    tab.click("Spotlight")
    centimeters = int(tab.text(".cell p").split()[2])
    notes = notes_by_third(record_a_run(tab))
    assert notes == [centimeters // 20] * 3, f"{notes} for {centimeters} cm"

# Once the sound is turned off again, there's none.
with open_page(RECORDER) as tab:
    tab.click("Sound")
    tab.click("Sound")
    assert record_a_run(tab) == []
