# Pedal Steel Porch

A pedal steel guitar in a web page, which makes its own sound. Pick some strings, then slide the bar
and press the pedals, and one chord melts into the next while it rings. The page names the chord as
it changes, and draws each string's pitch across the sky.

It's written in Stet, whose pages are experimental, and has only been tried in Chromium. The sound
needs an https address or localhost.

    stet run --watch                  # serves the page
    stet prove --thorough             # proves the claims
    stet test --thorough --scripts    # needs Node 22.15 or later, and Chromium

## Playing

| To | Do this |
|-|-|
| Hear what it can do | Press **Play me a tune**. It gives way when you join in |
| Pick a string | Keys `1` to `0`, or click or strum the strings' right ends |
| Pick a chord | `Q`, `W`, `Z` or `S`, or the grip buttons |
| Mute | `X` for all, or `Shift` with a string's number or a click on it |
| Slide | Drag along the fretboard, or `←` and `→`. The bar settles on a fret when it's let go |
| Use a pedal or a knee lever | Hold its letter, or hold it with the pointer. A quick click or tap latches it |
| Find the next chord | Choose it under **Melt into**, and click a suggestion to go there |
| See only ways that you can hold | Turn on **One player**, under **Melt into** |
| Arrange a song | Type its chords under **Song**, and choose a grip |
| Hear the song | Choose a column of the tab, or press **Play the song** |
| Change what a pedal pulls | Edit the table at the bottom. The E9 and C6 necks each save their own |
| Undo **Back to standard** | Press **Undo** within 10 seconds, or `F8` and `Enter`. Editing that neck takes it away |

## Keys, sound and colors

- **A key that plays the guitar never also changes the table or the song.** One that's still held as
  the song's box takes the focus types nothing there until it's pressed again.
- **In the table,** typed characters never change a pull or a tuning, or move an open list's highlight.
  Keys that play the guitar still play it. The pointer, `↑`, `↓` and Enter choose, and Space opens a
  list and takes its highlighted option, as Enter does.
- **A tap** that chooses anything in the tab or under **Melt into** gives the keys back to the guitar,
  from the song's box or wherever else they were. A swipe leaves them there.
- **Strings on one note never cancel.** Within a second of arriving, they sound it no more than 3 dB
  under the loudest of them alone, and within a cent. That goes for strings whole octaves apart too.
  The string that arrives falls into step as it bends, and the one that was there isn't disturbed.
- **If the sound can't be loaded,** one message says so, and each later press tries again. The message
  goes once there's sound, and doesn't come back if it's dismissed. A browser or an address that can't
  have sound gets its own message.
- **With forced colors,** dark or light, the bar, the frets, the strings and the tab's lines take the
  color of the theme's text. A ringing string is thick and highlighted, and a pedal that's down is filled.

## One player

- **While it's on,** no suggestion has A with C, D with G, or two of E, F and V, on either neck and with
  any table. The short list, the count in **Show all** and the fretboard's marks all follow it.
- **While it's off,** suggestions may combine any pedals.
- **Flipping it** changes the list at once. It leaves the strings, the bar, the pedals, the tune, the
  song and the tab alone, and any pedals can still be pressed by hand.
- **Saving.** This browser keeps one setting for both necks. It's off on a first visit, and off with no
  notice if the saved setting can't be read.

## Songs

- **Chords.** A song has up to 64, between spaces, line breaks or `|`. Each is a capital root, a sharp
  or a flat if it has one, and one of the page's symbols, as in `F#m` or `B♭m7b5`. A bass note, as in
  `G/B`, is ignored. `C@8` pins a chord to a fret from 0 to 24. Any other word, or a 65th chord, gives
  a message about whichever comes first, and no tab. Typing in the box never plays the guitar.
- **Each chord** gets a fret, pedals and strings that make it on the current neck's table. It never has
  A with C, D with G, two of E, F and V, or a pedal that it could do without. It adds or drops as few
  of the grip's strings as any fret allows, or as its own fret does if it's pinned. One that can't be
  made is a rest, and the others are planned as if it weren't there.
- **The plan** has the least bar movement, then the fewest pedal presses and releases from all up, and
  then the lowest first fret. It depends only on the text, the grip, the neck and the table.
- **Choosing a column** mutes the other strings, sets the pedals and slides the bar. It picks those of
  its strings that have under 6 seconds left, and the page names the chord as the song does. A rest
  mutes everything.
- **Play the song** puts the bar on the first chord's fret, gives each column two seconds, and lets the
  last ring on. Stopping it mutes everything and lifts the pedals. It gives way, with the strings
  still ringing, when you join in or the text, grip or table changes. A change of neck ends it too.
  The song and the tune each stop the other.
- **Saving.** The text, mistakes and all, and the grip are saved apart from the tables, as one song for
  both necks. A first visit has `G Em C D7 G` on the high grip. So does a damaged song, with a notice.

## The rules

**Proved,** for any table, any pedals and any place of the bar:

- **Pedals.** A pedal moves each string's pitch by exactly the semitones listed for it, so it leaves
  the others alone, and releasing it puts them back. Pulls on one string add together, and the bar
  raises every string alike.
- **The table.** Editing a pull or tuning a string changes nothing else in it.
- **Saving.** Your tables, song and settings are written only by an edit to a table or the song, **Back
  to standard** with its Undo, a choice of neck or of the song's grip, and a flip of **One player**.
  That loading the page does none of those is only tested. Stet also stores a note of its own, of the
  page's newest build.
- **Ringing.** Only a pick starts a string or strikes it again. A pick or a mute leaves the other
  strings alone, and setting the bar or the pedals stops none. A pick gives a string 15 seconds to
  count down. Nothing on the page picks but the keyboard, the strings' ends, the row of grips, the tune
  and the song's columns, so a suggestion never does. The only keys that are read as picks are a
  string's own digit, without Shift, and a grip's letter.
- **Taps.** As a finger lifts, it can choose only what the page noted under it as it landed, and only
  once. That a tap does choose, and that the click after it doesn't choose again, is only tested.
- **Slides.** A slide's path never overshoots, and ends exactly on its fret. Nothing is proved about how
  long it takes.
- **Sound.** The synthesizer is told each string's pitch and each new pick, and to silence just the
  strings that have stopped. That a string grows quieter as it rings is only tested.
- **Names.** The page names the notes of the ringing strings, at the nearest fret. It finds every chord
  that they make and no other, and leads with the one that you or the song asked for if it's among them.
- **One player.** While it's on, one player can hold the pedals of every suggestion, and the rules for
  suggestions count only the ways that one player can hold. While it's off, they count every way. The
  code that flips it picks and mutes nothing, and sets neither the pedals nor the bar.
- **Suggestions.**
  - Each uses only ringing strings, and its fret and pedals make the chord that you asked for on them.
    The page would give them that chord's name.
  - Every fret and combination of pedals that makes the chord on all the ringing strings is found,
    unless it only adds pedals to one that's found at the same fret.
  - None mutes a string if there's any way to keep them all. If there's no such way, each fret that
    can make the chord has a suggestion, which mutes as few strings as that fret allows.
  - None is listed twice, or has a pedal that it could do without.
  - Ranking puts the least bar movement first, then the fewest pedal changes, and drops nothing. No
    way that keeps every string is nearer than the first.
- **A song's plan,** for the chords, pins and grip that the planner is given:
  - Each column's fret, pedals and strings make its chord, on its pin if it has one. One player can
    hold the pedals, and none can be let up without losing the chord on those strings.
  - No way that one player can hold adds and drops fewer of the grip's strings, counting only the
    pinned fret if there is one. A column is a rest just when one player can't make its chord on any
    strings, or can't at its pin.
  - No other plan within those rules moves the bar less. None that ties has fewer presses and
    releases, and none that ties on both starts on a lower fret. The total bar movement is that plan's.
  - A string's mark in the tab has just the pedals that are down and pull that string. Writing the mark
    out is only tested.

**Where the proofs stop.** They cover what the rules work out from what they're given. That they're
given the right strings, table, grip and setting of **One player** is only tested, and so is all that
the page draws, writes or plays from their answers. They take the notes of each kind of chord as given.
Those about what may pick or save, and what flipping **One player** may do, rely on Stet's experimental
model of a page. Most don't rule out a panic.

**Only tested:**

- Which notes make each kind of chord, and the order of its other names, for all 4,096 sets of notes
  against a chord book written by hand. How a chord's name is written, and how its notes are spelled.
- That the page gives the rules the ringing strings and the current table, and shows their answers,
  directions and marks rightly. player.tests plays random sessions against a plain model. That choosing
  a suggestion goes where it says, in finder.tests.
- That the search is for one player just while the switch is on, and that the list, its count and the
  marks follow. That the switch is saved, and that a slide, the tune and the song go on through a flip.
  These are in one_player.tests.
- That with the switch off the suggestions are exactly those from before it was added, down to which
  of two equal ways is offered. slow_routes.tests compares both settings with a model that tries
  everything, and the search matched that model before the switch came.
- That the page's timers fade the strings on time, and take the bar along the whole of a slide. That
  a slide is smooth, and never turns back.
- Which letter a key stands for, and that it does just what it's read as. That a pedal lifts with its
  key, in test/pedal_keys.mjs, or as the browser's own list opens, in test/browser_lists.mjs.
- The pointer and touch, with two fingers and interrupted gestures. Telling a tap from a swipe or a
  double tap, in taps.tests and test/taps.mjs. A double click on a suggestion, in finder.tests and
  test/double_click.mjs.
- Reading a song's text, in chart.tests. That the page plans from the current text, grip and table, and
  draws that plan, in song.tests. The plan is also compared with a model that tries everything, and
  test/long_song.mjs times 64 chords on tables that are hard to search.
- Hearing a column and playing the song, in recital.tests: what's picked and when, the chord's name,
  and giving way. With **Ring forever** on, the test sees that no string fades, and can't count picks.
- That damage to the song leaves the tables, and the reverse, in songbook.tests.
- The standard tables, changing necks, saving and Undo, the tunes, the lines in the sky, and the fit
  on small screens.
- That damage to one neck's saved table leaves the other's, and the notice, in saves.tests.
- The sound that's made from the cues. synth.tests measures pitches in the samples, and brings strings
  to one note in random ways. test/listen.mjs listens to the built page. Nobody has yet judged its tone
  by ear.
- That typing leaves the table alone, in test/table_typing.mjs. That a tap gives the keys back, in
  taps.tests, and that a held key stays out of the song, in song.tests.
- Loading the sound over a network that fails, in test/sound_loading.mjs.
- What can be seen with forced colors, as Chromium emulates them, in test/forced_colors.mjs.

**Checked as it runs:** the limits on a saved table's pulls and tunings. If one is broken, that neck
uses its standard table.

## Limits

- A very slow device may not finish a song's long slide before the next chord.
- Under **Melt into** or in the tab, a second quick tap close to the first may be ignored.
- The arrows move Volume, and not the bar, while it has the focus.
- A finger's drag on the bar leaves the keys in the song's box, though a tap on it gives them back.
- In an open list that the browser draws, the page hears no keys, so a letter can choose a note, or a
  `+` a pull.
- A reload ends the Undo of **Back to standard**.
- A saved neck with an unknown name gets no notice. It's ignored, so the neck that it stood for has its
  standard table.
- A low string that bends onto another's note may briefly pass it as it falls into step.
- An overtone that's near another string's note, and not on it, still beats against it, as on a real
  guitar. That's slowest for strings an octave and a fifth apart, and deepest once the higher has faded.

## Where the brief was silent

- A string rings for 15 seconds, to within a tenth, or until it's muted. **Ring forever** holds it.
- Pulls in the same direction add, since each pedal moves a string by exactly what it lists.
- A suggestion has only the pedals that it needs, so it may tell you to release a spare one.
- A way that mutes is offered only when none keeps every string. There's then one for each fret that
  can make the chord, with the fewest strings muted. With **One player** on, only the ways that one
  player can hold count, so it may offer ways that mute where the switch off would keep every string.
  The page then says "for one player", as it does when there's no way at all.
- Ties in bar movement go to the fewest pedal changes.
- The bar, strings, pedals, the row of grips, the tab's columns, and the buttons and the switch under
  **Melt into** take several fingers at once. The others need an ordinary tap with no other finger
  down.
- Under **Melt into**, a finger chooses as it lifts, and chooses what it landed on, even if the list
  has changed since. In the tab it chooses the column in that place, as the plan has it by then.
  One that strays over 15 pixels is a swipe, and chooses nothing. Nor does a touch
  that stops a scroll, or a double tap's second half if something else has come under it.
- If **One player** comes on while a finger is on a suggestion that it rules out, that finger chooses
  nothing. The switch changes in every tab at once, and leaves **Show all** open or closed.
- A finger on the bar takes it back from a suggestion by moving over 5 pixels. If it just lifts, the
  slide finishes.
- A browser without `appearance: base-select` draws the table's lists itself, and the page hears no
  key while one is open. So opening such a list, by pointer or by key, lifts every pedal that a key is
  holding. Latched pedals stay down. The keys that count as opening it are Space, Enter, F4, and `↑`
  or `↓` with Alt or on a Mac. Over a list that's drawn in the page, the keys play as usual.
- In a damaged save, each neck whose table is good keeps it, even if the text around it is cut short
  or isn't JSON. Any other neck uses its standard table, and a notice names it until it's dismissed or
  a table is edited. That edit moves the damaged text to "tables.unread" in the browser's storage, or
  to "tables.unread.2" and so on. Having no save is no damage, nor is a good save of only one neck.
- In a song, a root or a bass note has at most one sharp or flat, and a pin comes last, as in `G/B@3`.
  Characters that don't show, such as a pasted zero-width space, are ignored.
  A chord could do without a pedal if the same strings at the same fret make it with fewer.
- The tab and the page's name for a chord keep the song's spelling, so `A#` is A♯ and not B♭. That name
  holds whenever the notes are that chord, until all is silent, the tune starts, or you choose a chord
  or a suggestion under **Melt into**.
- A rest leaves the bar and the pedals where they are. A song that opens with one starts with the bar
  on the first chord that can be made. Choosing a column while the song plays counts as joining in.
- A damaged song's notice stays until it's dismissed or the song is edited. That edit moves the damaged
  text to "song.unread".
- Where **Melt into** is above the song, it keeps one height for its short list, so the tab stays still
  as it's heard. The page doesn't scroll to follow the song.
- Volume, **Bar vibrato** and **Ring forever** aren't saved.
- The keys move the bar by whole frets. Between frets, where the pointer can hold it, the pitch is
  exact, and the chord is named for the nearest fret.
- A 7, m7, maj7, 9, maj9 or add9 chord may leave out its fifth. Notes with several names, such as C6
  and Am7, go by the one that was asked for, or else by their bass, and the others are listed.
- There are 24 frets. A pull is at most an octave, and a string is tuned from C2 to C5.
- The tunes use your table, so they change when it does. Changing necks mutes and releases everything,
  in every tab.

## The code

It's all in site/src.

- **Rules,** with no vars or views: pedals, copedent (the table), necks, steel, notes, chords, naming,
  routes, directions, grips, frets, taps, saves, trail and tunes. For a song there are chart (its
  text), string_sets, voicings, plans and tablature. proofs/ has the searches' lemmas.
- **Sound:** voice, unisons, reverb and synth make the samples, and amplifier runs them on the audio
  thread.
- **State:** player, setup, keyboard, songbook and recital.
- **Views:** app, sky, readout, guitar, fretboard, pedalboard, finder, song, choices, pull_table and
  jukebox.

The page uses Stet's look, extra/data_table, toasts and icons. It leaves out three parts that might
have fit. widgets/shortcuts hears presses, and a pedal also needs its key's release. A combobox for
the chord, or data_table's grid for the pulls, would take the letters and digits that play the
guitar, so the page has buttons and selects, and can be played wherever the focus is, except in the
song's box and as Limits says. The tab isn't a data_table, since each column is one button, and the
columns wrap.
