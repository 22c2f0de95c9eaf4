# Reviews

## 2027-01-08, of b9d59c4

Two small bugs, both outside the proved rules. I found no wrong suggestion, tab or pedal, no panic,
and nothing wrong with **One player** itself.

### What I tried

All of it was on the built page, in Chromium on Linux, with emulated touch. I didn't judge the sound.

- **Against a model of my own,** on both necks, with standard and edited tables and the switch on and
  off: 1,260 lists of suggestions with their order, counts, notes and marks, 84 suggestions followed
  to their chord, and 210 songs with pins. All agreed.
- **The switch:** by mouse, Space, pen and finger, beside a held pedal or the bar, twice in a row, and
  during the song. With another tab, a reload, Back, five unreadable settings, and storage that's full
  or blocked.
- **Saved work:** edits, Undo, a table cut short, and changes in another tab while this one was away.
- **Songs:** 27 odd texts of up to a megabyte, and 64 hard chords on 12 odd tables, each in under 0.2 s.
- Widths from 320 to 1,400 pixels, and a slowed processor.

### Bugs, worst first

1. **On a slow device, the song moves on before the bar has reached a chord.**
   - **Input:** a 390 by 800 touch screen, with the processor slowed as DevTools does it
     (`Emulation.setCPUThrottlingRate`). On the standard E9 neck and the high grip, type
     `G@3 G@15 C@8 G@3` and press **Play the song**.
   - **Right answer:** the second column sounds G major at fret 15 within its two seconds. README.md
     says that a column slides the bar there and that the page names the song's chord. At full speed
     that slide takes 0.7 s.
   - **What it did:** slowed 6 times, the bar was still at fret 10 or 11 when the third column began,
     and the page said D major or E♭ major, in 3 runs of 3. Slowed 4 times, it stopped from 8 to 142
     cents flat, in 4 runs of 4, and once said F♯ major. A song whose bar hardly moves was fine. I had
     no real phone to try.
2. **A quick tap on a neighboring button under Melt into is lost.**
   - **Input:** on the same screen at full speed, with C major asked for, tap the root **G** 5 pixels
     above its lower edge. About 0.3 s later, tap **minor** straight below it, 6 pixels under its
     upper edge. The taps are 21 pixels apart, each is inside its own button, and neither button moves.
   - **Right answer:** Melt into G minor. README.md says that a finger chooses what it landed on, and
     excepts a double tap's second half only "if something else has come under it". Nothing has.
   - **What it did:** Melt into G major, in 2 runs of 2. With 0.7 s between the taps, it gives G minor.

### For the owner to decide

README.md names each of these, so they may be deliberate, but each can cost someone their table.

- **Should a pedal's key be able to retune a string?** Where the browser draws the table's lists
  itself, open string 4's tuning, press `A` as if for the pedal, and press Escape. The string goes from
  E4 to A♯3, and that's saved, with no notice or Undo. I saw this in Chromium with
  `appearance: base-select` turned off.
- **Should Back to standard be harder to lose work to?** It doesn't ask first, and its Undo lasts 10
  seconds. After a reload within that time, the Undo is gone and no copy of the old table is left.
- **Should a save with an unknown neck get the notice?** With `"e9"` damaged to `"e8"`, it counts as a
  good save of one neck, and E9 goes back to standard without a word.
