# Reviews

## 2027-01-08, of 7b03131

A second look, where the review below didn't go: the sound, the network, the focus and display
settings. Five bugs, all outside the proved rules. I saw no panic, and didn't retry that review's bugs.

### What I tried

All of it was on the built page, in headless Chromium on Linux, with emulated touch. I measured the
sound that goes to the speakers, and didn't hear it.

- **Pitch:** every string of both necks, with random frets and pedals, at 16, 48 and 96 kHz. All were
  within a cent. Also the bar between frets, with its ranking, pulls of eight octaves each way, and
  two strings on one note.
- **Time:** both tunes to their end and on to silence, a song in a hidden tab, and a sound script that
  comes late or fails.
- **Input:** the keys with the focus on each control, or lost from one. Strums, a click on each fret,
  long presses, and 2,677 random actions. In the song's box, the caret, undo, redo and an input method.
- Forced colors, and edits with storage full, which give a notice.

### Bugs, worst first

1. **If the network drops at the first press, there's no sound until a reload.**
   - **Input:** load the page with an empty cache. Have the server drop its connections, so that the
     request for `assets/audio-….js` fails, and press `Q`. Bring the server back, and play on.
   - **Right answer:** sound at a later press, or at least a message that says to reload. The browser
     and the address both meet README.md's needs, and the page had finished loading.
   - **What it did:** it said "This browser couldn't start the sound, which needs Web Audio and an https
     address", and stayed silent for keys, grips and the tune, in 3 runs of 3. Once that's dismissed,
     nothing says why it's silent. A reload brings the sound back.
2. **Two strings on one note sometimes cancel, and sound an octave too high.**
   - **Input:** on the standard E9 neck at fret 3, pick strings 1 and 4, and hold `C`, which brings
     string 4 up to string 1's A. Let it go and repeat, since it depends on the timing.
   - **Right answer:** A at 440 Hz every time. SPEC.md has a pedal move its string by exactly what's
     listed, and leave the others alone. On string 1 by itself, 440 Hz is 8 dB louder than 880 Hz.
   - **What it did:** in 7 tries of 85, 440 Hz was 9 to 27 dB *quieter* than 880 Hz, and the third
     harmonic fell too. At worst it was 29 dB under one string alone, which leaves the A an octave up.
     It stays so while the pedal is held, even when both strings are picked again.
3. **Typing `+2` in the table saves +12.**
   - **Input:** on the standard E9 neck, open the list for pedal A on string 4, type `+2`, and press
     Enter. This is the list that's drawn in the page. It's the same with the list focused and closed,
     without the Enter.
   - **Right answer:** +2, which is in the list. Or else no change, since README.md says that the keys
     play as usual there.
   - **What it did:** it picked string 2, and set and saved a pull of +12.
4. **After a finger chooses a column or a suggestion, the keys still type into the song.**
   - **Input:** on a touch screen with a keyboard, pick the high grip and tap the song's box. Tap the
     tab's first column, or a suggestion, and then press `A` for the pedal.
   - **Right answer:** pedal A goes down. A mouse click on the same button takes the focus out of the
     box, and so does a tap on a grip or the fretboard.
   - **What it did:** the focus stayed in the box, and the song was saved as `G Em C D7 Ga`.
5. **With forced colors, as in Windows' contrast themes, the bar can't be seen.**
   - **Input:** emulate `forced-colors: active`, as DevTools does, and pick the high grip.
   - **Right answer:** a bar to drag, and frets to aim for, since SPEC.md has the fan slide by pointer.
   - **What it did:** the bar, the frets and all ten strings were gone, leaving the inlays and numbers
     on a blank neck. Only a bolder fret number and the readout show where the bar is.

### For the owner to decide

- **Should the arrows go back to the bar after a click on Volume?** Click that slider and press `←` five
  times. The volume goes from 50 to 45, and the bar stays put. It looks deliberate, but README.md says
  that the page "can be played wherever the focus is, except in the song's box".

## 2027-01-08, of b9d59c4

Two small bugs, both outside the proved rules. I found no wrong suggestion, tab or pedal, no panic,
and nothing wrong with **One player** itself.

### What I tried

All of it was on the built page, in Chromium on Linux, with emulated touch. I didn't judge the sound.

- **Against a model of my own,** on both necks, with standard and edited tables and the switch on and
  off: 1,260 lists of suggestions with their order, counts, notes and marks, 84 suggestions followed
  to their chord, and 210 songs with pins. All agreed.
- **The switch:** by mouse, Space, pen and finger, beside a held pedal or the bar, twice in a row, and
  during the song. With another tab, a reload, Back, five unreadable settings, and storage that's full
  or blocked.
- **Saved work:** edits, Undo, a table cut short, and changes in another tab while this one was away.
- **Songs:** 27 odd texts of up to a megabyte, and 64 hard chords on 12 odd tables, each in under 0.2 s.
- Widths from 320 to 1,400 pixels, and a slowed processor.

### Bugs, worst first

1. **On a slow device, the song moves on before the bar has reached a chord.**
   - **Input:** a 390 by 800 touch screen, with the processor slowed as DevTools does it
     (`Emulation.setCPUThrottlingRate`). On the standard E9 neck and the high grip, type
     `G@3 G@15 C@8 G@3` and press **Play the song**.
   - **Right answer:** the second column sounds G major at fret 15 within its two seconds. README.md
     says that a column slides the bar there and that the page names the song's chord. At full speed
     that slide takes 0.7 s.
   - **What it did:** slowed 6 times, the bar was still at fret 10 or 11 when the third column began,
     and the page said D major or E♭ major, in 3 runs of 3. Slowed 4 times, it stopped from 8 to 142
     cents flat, in 4 runs of 4, and once said F♯ major. A song whose bar hardly moves was fine. I had
     no real phone to try.
2. **A quick tap on a neighboring button under Melt into is lost.**
   - **Input:** on the same screen at full speed, with C major asked for, tap the root **G** 5 pixels
     above its lower edge. About 0.3 s later, tap **minor** straight below it, 6 pixels under its
     upper edge. The taps are 21 pixels apart, each is inside its own button, and neither button moves.
   - **Right answer:** Melt into G minor. README.md says that a finger chooses what it landed on, and
     excepts a double tap's second half only "if something else has come under it". Nothing has.
   - **What it did:** Melt into G major, in 2 runs of 2. With 0.7 s between the taps, it gives G minor.

### For the owner to decide

README.md names each of these, so they may be deliberate, but each can cost someone their table.

- **Should a pedal's key be able to retune a string?** Where the browser draws the table's lists
  itself, open string 4's tuning, press `A` as if for the pedal, and press Escape. The string goes from
  E4 to A♯3, and that's saved, with no notice or Undo. I saw this in Chromium with
  `appearance: base-select` turned off.
- **Should Back to standard be harder to lose work to?** It doesn't ask first, and its Undo lasts 10
  seconds. After a reload within that time, the Undo is gone and no copy of the old table is left.
- **Should a save with an unknown neck get the notice?** With `"e9"` damaged to `"e8"`, it counts as a
  good save of one neck, and E9 goes back to standard without a word.
