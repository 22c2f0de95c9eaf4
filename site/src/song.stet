// The panel where a song's chords are typed, and shown as tab.
import ./chart { Mistake }
import ./choices { ChoiceButton, ChoicePanel }
import ./copedent { all_strings }
import ./directions
import ./grips { Grip }
import ./keyboard
import ./recital { SongButton }
import ./setup
import ./songbook
import ./steel
import ./tablature { Column }

fn message_for(mistake: Mistake) -> Text {
  match mistake {
    :not_a_chord(word) => "“{word}” isn't a chord that the page can read."
    :too_many => "A song can have up to {chart.most_chords} chords, and this has more."
  }
}

pub view SongPanel() {
  <ChoicePanel class="panel song" aria-label="Song" tabindex="-1">
    <header class="row">
      <h2>"Song"</h2>
      <GripChoice/>
      <SongButton/>
    </header>
    <ChordBox/>
    if songbook.mistake is some(mistake) {
      <p class="alert danger mistake" role="alert">{message_for(mistake)}</p>
    } else if songbook.arranged.columns.is_empty() {
      <p class="muted">"Type some chords, and their tab will show here."</p>
    } else {
      <p class="movement">
        "Total bar movement: " <b>{songbook.arranged.frets_moved.with_noun("fret", "frets")}</b>
      </p>
      <ol class="tablature" aria-label="Tab">
        for i, column in songbook.arranged.columns key i {
          <li><TabColumn index={i} column={column}/></li>
        }
      </ol>
    }
  </ChoicePanel>
}

view GripChoice() {
  <div class="row end grip-choice" role="group" aria-label="The song's grip">
    <span class="muted" aria-hidden="true">"Grip"</span>
    <div class="segmented">
      for grip in Grip.all {
        <button aria-pressed={grip == songbook.grip} on.click={songbook.choose_grip(grip)}>
          {grip.title}
        </button>
      }
    </div>
  </div>
}

view ChordBox() {
  <textarea
    aria-label="Chords"
    aria-describedby="song-hint"
    aria-invalid={songbook.mistake is not none}
    spellcheck="false"
    autocapitalize="off"
    autocorrect="off"
    value={songbook.text}
    on.input={songbook.set_text(value)}
    on.keydown={keyboard.key_down_in_song_box(event)}
  ></textarea>
  <small id="song-hint" class="muted">
    "Up to {chart.most_chords} chords, such as G, F#m, Bb7 or Bm7b5. C@8 pins a chord to a fret, from 0 to {steel.last_fret}."
  </small>
}

view TabColumn(index: Int, column: Column) {
  way = if column.route is some(route) {
    "{directions.place(route)}, {directions.string_list(route.strings)}"
  } else {
    "Can't be made"
  }

  <ChoiceButton
    class="plain column"
    aria-label="Chord {index + 1}, {column.entry.symbol()}: {way}"
    aria-current={index == recital.current}
    choice={:column(index)}
  >
    <b class="name">{column.entry.symbol()}</b>
    for string in all_strings {
      mark = column.mark(string, setup.copedent)
      <span class="line string-{string}">
        if not mark.is_empty() { <span>{mark}</span> }
      </span>
    }
    if column.route is none { <span class="unmade">{way}</span> }
  </ChoiceButton>
}
