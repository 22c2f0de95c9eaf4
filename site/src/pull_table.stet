// The table of what each pedal pulls, which can be edited while the strings ring.
import browser
import fields
import extra/data_table
import ./copedent {
  OpenNote, Pull, StringNumber, all_strings, highest_open_note, longest_pull, lowest_open_note,
}
import ./keyboard
import ./necks { Neck }
import ./notes
import ./pedals { Pedal }
import ./player
import ./setup

pub data StringRow { string: StringNumber }
pub StringRow is fields.Fields

fn columns() -> List<data_table.Column> {
  headings: List<(Text, Text)> = [("number", "String"), ("open", "Tuned to")]
  (headings + Pedal.all.map(pedal => (Text(pedal.name), pedal.title()))).map(
    ((field, label)) => data_table.column(field, label, has_data: false)
  )
}

pub view PullTable() {
  live table = data_table.table(
    all_strings.map(string => StringRow { string }),
    row => "{row.string}",
    columns(),
  )

  <section
    class="panel workbench"
    on.mount={element.on_keypress(key => keyboard.key_press_in_table(key))}
  >
    <header class="row">
      <hgroup>
        <h2>"What each pedal pulls"</h2>
        <p>
          "Pulls are in semitones, and those on one string add together. Your table for {setup.neck.title} is saved in this browser."
        </p>
      </hgroup>
      <button
        class="end"
        disabled={setup.is_standard}
        on.click={setup.restore_standard(setup.neck)}
      >
        "Back to standard"
      </button>
    </header>
    <data_table.Table table={@table} label="Pedal pulls" cards={false} class="pin-first">
      view cell(row, field) {
        if Pedal.from_name(field) is some(pedal) {
          <PullChoice pedal={pedal} string={row.string}/>
        } else if field == "open" {
          <TuningChoice string={row.string}/>
        } else {
          <b class="string-{row.string}">"{row.string}"</b>
        }
      }
    </data_table.Table>
  </section>
}

view PullChoice(pedal: Pedal, string: StringNumber) {
  live pull: Pull = setup.copedent.pull(pedal, string)

  <select
    aria-label="{pedal.title()} on string {string}"
    class.raised={@pull > 0}
    class.lowered={@pull < 0}
    class.pulling={@pull != 0 and player.down.has(pedal)}
    value={@pull}
    on.change={setup.set_pull(pedal, string, value)}
  >
    for semitones in reverse -longest_pull..=longest_pull {
      <option value="{semitones}">
        {if semitones == 0 { "·" } else { notes.signed(semitones) }}
      </option>
    }
  </select>
}

view TuningChoice(string: StringNumber) {
  live open_note: OpenNote = setup.copedent.open_note(string)

  <select
    aria-label="Tuning of string {string}"
    value={@open_note}
    on.change={setup.tune(string, value)}
  >
    for note in reverse lowest_open_note..=highest_open_note {
      <option value="{note}">{notes.name_with_octave(note)}</option>
    }
  </select>
}

pub view NeckChoice() {
  <div class="segmented" role="group" aria-label="Neck">
    for neck in Neck.all {
      <button aria-pressed={neck == setup.neck} on.click={setup.choose_neck(neck)}>
        {neck.title}
      </button>
    }
  </div>
}
