# Pedal Steel Porch

This is a pedal steel guitar in a web page, which makes its own sound. It's for a fan who wants to
hear one chord melt into the next, and to learn how that's done. The page names the chord as it
changes, draws each string's pitch across the sky, finds ways to another chord, and arranges a song.

The guitar has ten strings. The **bar** lies across them, so sliding it raises or lowers them all.
Each of the eight **pedals** bends only a few strings, and a table says which and by how much. Five
of those are knee levers, which work alike. A **grip** is a set of strings that are picked together.
There are two **necks**, E9 and C6, and each has its own tuning and table.

## Melt your first chord

The page is written in Stet, whose pages are experimental, and it has only been tried in Chromium.
You need Node 22.15 or later. Run this, and open http://127.0.0.1:8080.

    stet run --watch

1. Turn on **Ring forever**, so that you can take your time.
2. Press `Q` to pick the high grip. The bar is at fret 3, and the page says G major.
3. Hold `A`. Pedal A bends one string up, and the chord melts into E minor.
4. Hold `B` as well, and it melts into C major. Let go of both, and G major comes back.
5. Under **Melt into C major**, click **Fret 8 · no pedals**. The bar slides there, and the same
   strings make C major again, though you've picked only once.

| To | Do this |
|-|-|
| Hear what it can do | Press **Play me a tune**. |
| Pick a string | Press `1` to `0`, or click or strum the strings' right ends. |
| Pick a grip | Press `Q`, `W`, `Z` or `S`, or a grip's button. |
| Mute | Press `X` for all. For one string, hold `Shift` with its number or a click on it. |
| Slide | Drag along the fretboard, or press `←` and `→`. |
| Use a pedal | Hold its letter, or hold it with the pointer. A quick click or tap latches it. |
| Find the next chord | Choose it under **Melt into**, and click a suggestion to go there. |
| Arrange a song | Type its chords under **Song**, and choose a grip. The page writes it as tab. |
| Hear the song | Choose a column of the tab, or press **Play the song**. |
| Change what a pedal pulls | Edit the table at the bottom. |

## What is proved, and what is only tested

The arithmetic is proved, for any table, any pedals and any place of the bar. That covers each
string's pitch, the chord's name, the suggestions and the song's plan. So is what may pick a string
or save your work. Each rule below that's proved is marked **Proved**, and **every other rule is only
tested**, unless it says otherwise. These commands check them all, and the second needs Chromium.

    stet prove --thorough
    stet test --thorough --scripts

The proofs cover what the rules work out from what they're given. That they're given the right
strings, table, grip and setting of **One player** is only tested, and so is all that the page draws,
writes or plays from their answers. They take the notes of each kind of chord as given. Those about
what may pick or save, and what flipping **One player** may do, rely on Stet's experimental model of a
page. Most don't rule out a panic. Nobody has yet judged the tone by ear.

## The rules

### Strings and the bar

- **Proved:** Only a pick starts a string or strikes it again, and it gives the string 15 seconds to
  count down. A pick or a mute leaves the other strings alone, and setting the bar or the pedals
  stops none.
- **Proved:** Nothing picks but the keyboard, the strings' ends, the row of grips, the tune and the
  song's columns, so a suggestion never does.
- The countdown keeps time to within a tenth of a second, and the string grows quieter until it's
  over or the string is muted. **Ring forever** holds it.
- **Proved:** The bar raises every string alike. A slide's path never overshoots, and ends exactly on
  its fret.
- A slide is smooth, never turns back, and takes the bar along the whole of its path.
- There are 24 frets, and the keys move the bar by whole ones. The pointer can hold it between two,
  where the pitch is exact, and it settles on a fret when it's let go.

### Pedals and the table

- **Proved:** A pedal moves each string by exactly the semitones listed for it, so it leaves the others
  alone, and releasing it puts them back. Pulls on one string add together, in either direction.
- **Proved:** Editing a pull or tuning a string changes nothing else in the table.
- A pull is at most an octave, and a string is tuned from C2 to C5.
- To undo **Back to standard**, press **Undo** within 10 seconds, or `F8` and `Enter`. Editing that
  neck takes the Undo away.
- Changing necks mutes and releases everything, in every tab of the browser.

### Chord names

- **Proved:** The page names the notes of the ringing strings, at the nearest fret. It finds every chord
  that they make and no other, and leads with the one that you or the song asked for if it's among them.
- Otherwise, notes with several names, such as C6 and Am7, go by their bass. The other names are listed.
- A 7, m7, maj7, 9, maj9 or add9 chord may leave out its fifth.
- The tab and the name of a column that's heard keep the song's spelling, so `A#` is A♯ and not B♭.
  That name holds whenever the notes are that chord, until all is silent, the tune starts, or you
  choose a chord or a suggestion under **Melt into**.

### Suggestions

These are all **Proved**.

- Each uses only ringing strings, and its fret and pedals make the chord that you asked for on them.
  The page would give them that chord's name.
- Every fret and combination of pedals that makes the chord on all the ringing strings is found,
  unless it only adds pedals to one that's found at the same fret.
- None mutes a string if there's any way to keep them all. If there's no such way, each fret that can
  make the chord has one suggestion, which mutes as few strings as that fret allows.
- None is listed twice, or has a pedal that it could do without. So one may have you release a spare.
- Ranking puts the least bar movement first, then the fewest pedal changes, and drops nothing. No way
  that keeps every string is nearer than the first.

### One player

One player can't hold A with C, D with G, or two of E, F and V, on either neck and with any table. The
switch for this is under **Melt into**.

- **Proved:** While it's on, one player can hold every suggestion, and the rules for suggestions count
  only such ways. While it's off, they count every way.
- So with it on, the ways may mute where they would otherwise keep every string. The page then says
  "for one player", as it does when there's no way at all.
- A flip changes the short list, the count in **Show all** and the fretboard's marks at once, in every
  tab of the browser. It leaves **Show all** open or closed.
- **Proved:** The code that flips it picks and mutes nothing, and sets neither the pedals nor the bar.
- A slide, the tune and the song go on through a flip, and the tab doesn't change. Any pedals can
  still be pressed by hand.

### The song and its tab

- A song has up to 64 chords, between spaces, line breaks or `|`. Each is a capital root, at most one
  sharp or flat, and one of the page's symbols, as in `F#m` or `B♭m7b5`. A bass note is written like a
  root, as in `G/B`, and is ignored. A pin comes last, as in `C@8` or `G/B@3`, and keeps the chord to
  that fret, from 0 to 24. Characters that don't show, such as a zero-width space, are ignored.
- Any other word, or a 65th chord, gives a message about whichever comes first, and no tab.
- The plan depends only on the text, the grip, the neck and its table.
- **Proved:** Each column's fret, pedals and strings make its chord, on its pin if it has one. One
  player can hold the pedals, and the same strings at that fret can't make it with any of them let up.
- **Proved:** No way that one player can hold adds and drops fewer of the grip's strings, counting only
  the pinned fret if there is one. A column is a rest just when one player can't make its chord on any
  strings, or can't at its pin. The others are planned as if it weren't there.
- **Proved:** No other plan within those rules moves the bar less. None that ties has fewer presses and
  releases from all up, and none that ties on both starts on a lower fret. The total bar movement is
  that plan's.
- **Proved:** A string's mark has just the pedals that are down and pull that string. Writing the mark
  out is only tested.
- Choosing a column mutes the other strings, sets the pedals, slides the bar, and picks those of its
  strings that have under 6 seconds left. A rest mutes everything, and leaves the bar and the pedals.
- Where **Melt into** is above the song, its short list keeps one height, so the tab stays still as it's
  heard. The page doesn't scroll to follow the song.

### Playing the tune or the song

- Stopping either one mutes everything and lifts the pedals.
- Either gives way when you join in, with the strings still ringing. Choosing a column counts as
  joining in. Each stops the other, and a change of neck ends both.
- The tune uses your table, so it changes when that does.
- The song starts with the bar on the first chord that can be made, gives each column two seconds, and
  lets the last ring on. It also gives way when its text, its grip or the table changes.

### Keys

- Keys play the guitar wherever the focus is, except in the song's box and as Limits says. A key that
  plays never also changes the table or the song.
- **Proved:** The only keys that are read as picks are a string's own digit, without Shift, and a grip's
  letter. Which letter a key stands for, and that it does just what it's read as, are only tested.
- Typing in the song's box never plays. A key that's still held as the box takes the focus types
  nothing there until it's pressed again.
- In the table, typed characters never change a pull or a tuning, or move an open list's highlight. The
  pointer, `↑`, `↓` and Enter choose. Space opens a list and takes its highlighted option, as Enter does.
- A pedal lifts with its key. But a browser without `appearance: base-select` draws the table's lists
  itself, and keeps the keys while one is open. So opening such a list, by pointer or by key, lifts
  every pedal that a key is holding, and leaves the latched ones. The keys that count as opening it
  are Space, Enter, F4, and `↑` or `↓` with Alt or on a Mac.

### Touch

- The bar, the strings, the pedals, the row of grips, the tab's columns, and the buttons and the switch
  under **Melt into** take several fingers at once. The others need a tap with no other finger down.
- Under **Melt into** and in the tab, a finger chooses as it lifts, and the click after that doesn't
  choose again. It gets what it landed on, even if the list has changed since. In the tab, that's the
  column in that place, as the plan has it by then.
- **Proved:** A finger can choose only what the page noted under it as it landed, and only once.
- A finger that strays over 15 pixels is swiping, and chooses nothing. Nor does one that stops a scroll,
  a double tap's second half if something else has come under it, or one on a suggestion that
  **One player** has ruled out since it landed. A double click on a suggestion counts once.
- A tap that chooses gives the keys back to the guitar, from the song's box or wherever else they
  were. A swipe leaves them there.
- A finger on the bar takes it back from a suggestion by moving over 5 pixels. If it just lifts, the
  slide finishes.

### Sound

- **Proved:** The synthesizer is told each string's pitch and each new pick, and to silence just the
  strings that have stopped.
- Strings on one note, or whole octaves apart, never cancel. Within a second of arriving, they sound it
  no more than 3 dB under the loudest of them alone, and within a cent. The string that arrives falls
  into step as it bends, and the one that was there isn't disturbed.
- The sound needs Web Audio, and an https address or localhost. Without them, a message says so.
- If the sound can't be loaded, one message says that, and each later press tries again. The message
  goes once there's sound, and doesn't come back if it's dismissed.

### Saving

- This browser keeps a table for each neck, and the choice of neck. Apart from those, it keeps one song
  and one setting of **One player** for both necks. The song is its text, mistakes and all, and its
  grip. Volume, **Bar vibrato** and **Ring forever** aren't saved.
- **Proved:** Those are written only by an edit to a table or the song, **Back to standard** with its
  Undo, a choice of neck or of the song's grip, and a flip of **One player**. That loading the page does
  none of those is only tested. Stet also stores a note of its own, of the page's newest build.
- A first visit has the standard tables, `G Em C D7 G` on the high grip, and **One player** off. Having
  no save is no damage, nor is a good save of only one neck.
- Whatever is damaged goes back to how a first visit has it, and costs nothing else. So a neck whose
  table is good keeps it, even if the text around it is cut short or isn't JSON. The limits on a table's
  pulls and tunings are checked each time that it's read, and breaking one is damage.
- A notice names a damaged neck until a table is edited, and a damaged song has one until the song is
  edited. Either can be dismissed. An unreadable setting of **One player** gets none.
- That edit moves the damaged text to "tables.unread" or "song.unread" in the browser's storage, or to
  "tables.unread.2" and so on if that's taken.

### Screens

- The page fits small screens.
- With forced colors, dark or light, the bar, the frets, the strings and the tab's lines take the color
  of the theme's text. A ringing string is thick and highlighted, and a pedal that's down is filled.

## Limits

- A very slow device may not finish a song's long slide before the next chord. Nothing is proved about
  how long a slide takes.
- Under **Melt into** or in the tab, a second quick tap close to the first may be ignored.
- The arrows move Volume, and not the bar, while it has the focus.
- A finger's drag on the bar leaves the keys in the song's box, though a tap on it gives them back.
- In an open list that the browser draws, the page hears no keys, so a letter can choose a note, or a
  `+` a pull.
- A reload ends the Undo of **Back to standard**.
- A saved neck with an unknown name gets no notice. It's ignored, so the neck that it stood for has its
  standard table.
- A low string that bends onto another's note may briefly pass it as it falls into step.
- An overtone that's near another string's note, and not on it, still beats against it, as on a real
  guitar. That's slowest for strings an octave and a fifth apart, and deepest once the higher has faded.

## The code

The program is in site/src, and no two of its files import each other.

- **The rules** have no vars or views, and hold most of the claims. They are pedals, copedent (the
  table), necks, steel, notes, chords, naming, routes, directions, grips, frets, key_commands, taps,
  trail and tunes. A song's are chart (its text), string_sets, voicings, plans and tablature. proofs/
  has the searches' lemmas.
- **The state** is in player (the guitar), setup (the neck and its edits), saves (the saved tables and
  their rescue), songbook, asked (the chords asked for) and suggestions (the search and **One player**).
  notices shows a warning for as long as its trouble lasts.
- **Input** goes through keyboard, which says when a key plays, types or does neither. held_pedals lifts
  the pedals that keys hold, and choices has the buttons that take a tap beside other fingers.
- **The tune** is in jukebox, and recital plays the song. Each draws its own button, and performances
  has what they share.
- **The sound** is made by voice, unisons, reverb and synth. speakers loads those onto the audio thread,
  and amplifier keeps them in step with the guitar.
- **The views** are app, sky, readout, guitar, fretboard, pedalboard, knobs, finder, song and pull_table.
  app also has the claims on what may pick and save.

The page uses Stet's look, extra/data_table, toasts and icons. It leaves out three parts that might
have fit. widgets/shortcuts hears presses, and a pedal also needs its key's release. A combobox for
the chord, or data_table's grid for the pulls, would take the letters and digits that play the guitar,
so the page has buttons and selects. The tab isn't a data_table, since each column is one button, and
the columns wrap.

### The tests

A file's tests are beside it, and one_player.tests covers that switch across the page. Page tests share
reading.tests, and silence.tests gives them a browser with no sound.

- player.tests plays random sessions against a plain model of the guitar.
- slow_routes.tests and slow_song.tests are models that try everything, on tables from
  random_inputs.tests. The first also fixes which of two equal ways is offered. Both take what one
  player can hold from slow_pedals.tests, and not from the code that they check.
- naming.tests compares all 4,096 sets of notes with a chord book written by hand.
- synth.tests measures pitches in the samples, and brings strings to one note in random ways.
- With **Ring forever** on, recital.tests sees that no string fades, and can't count picks.

The scripts in test/ try the built page in Chromium, where a page test can't reach. They listen to it,
fail its network, open its lists, tap and type at it, look at it in emulated forced colors, and time 64
chords on tables that are hard to search. chromium.mjs opens the page for them, and hands.mjs plays it.
