// How the guitar is set up. Each neck keeps its own table, in this browser.
import json { Json }
import storage
import widgets/toasts
import ./copedent { Copedent, OpenNote, Pull, StringNumber }
import ./necks { Neck }
import ./notices
import ./pedals { Pedal }
import ./saves

data Tables {
  e9: Copedent = Neck.e9.standard_copedent(),
  c6: Copedent = Neck.c6.standard_copedent(),
}

Tables is Json

fn Tables.on(self, neck: Neck) -> edit Copedent {
  match neck {
    :e9 => @e9
    :c6 => @c6
  }
}

fn rescued_from(text: Str) -> Tables {
  var rescued = Tables {}
  for each_neck in Neck.all {
    if saves.table_in(text, each_neck) is some(good) { rescued.on(each_neck) = good }
  }

  rescued
}

fn as_it_is(text: Str) -> Text? { Text(text) }

// The slot reads all of a save or none, and puts aside one that it can't read at the next edit.
// Until then, the tables that are still good come from the same save's text.
live slot = storage.slot("tables", Tables {})
live save = storage.slot("tables", "", from_text: as_it_is)

// After an edit that there was no room to save, the slot has newer tables than the text.
live is_damaged = @slot.is_unreadable and not @slot.has_failed
live tables = if @is_damaged { rescued_from(@save.value) } else { @slot.value }

live damaged_necks =
  Neck.all.filter(neck => @is_damaged and saves.table_in(@save.value, neck) is none)

live chosen_neck = storage.slot("neck", Neck.e9)

pub live neck = @chosen_neck.value
pub live copedent = @tables.on(@neck)
pub live is_standard = @copedent == @neck.standard_copedent()

task report_damage {
  run while not @damaged_necks.is_empty()
  restart on @damaged_necks

  notice = match @damaged_necks {
    [only] =>
      "Your saved table for {only.title} couldn't be read, so that neck has its standard one."
    else => "Your saved tables for {Neck.e9.title} and {Neck.c6.title} couldn't be read, so both necks have their standard ones."
  }

  await notices.show_standing(notice)
}

fn change_tables<R: Owned>(make_change: pure fn(edit Tables) -> R) -> R {
  // A tab that was frozen may not have heard that the save was damaged.
  @slot.read_again()
  @save.read_again()
  rescued = if @is_damaged { some(@tables) } else { none }
  @slot.change(it => {
    if rescued is some(good) { it = good }
    make_change(edit it)
  })
}

pub fn choose_neck(chosen: Neck) { @chosen_neck.set(chosen) }

pub fn set_pull(pedal: Pedal, string: StringNumber, pull: Pull) {
  edited = @neck
  change_tables(it => it.on(edited).set_pull(pedal, string, pull))
}

pub fn tune(string: StringNumber, note: OpenNote) {
  edited = @neck
  change_tables(it => it.on(edited).tune(string, note))
}

pub action restore_standard(edited: Neck) {
  restart if running for edited

  standard = edited.standard_copedent()
  before = change_tables(it => replace(edit it.on(edited), standard))

  // A later edit to this neck takes the Undo away.
  is_undone = await race(
    () => toasts.show_with_button("{edited.title} is back to standard.", "Undo"),
    () => {
      await until @tables.on(edited) != standard
      false
    },
  )

  // A tab that was frozen may not have heard of that edit.
  if is_undone {
    change_tables(it => if it.on(edited) == standard { it.on(edited) = before })
  }
}
