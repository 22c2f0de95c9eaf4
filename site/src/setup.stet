// How the guitar is set up. Each neck keeps its own table, in this browser.
import json { Json }
import storage
import widgets/toasts
import ./copedent { Copedent, OpenNote, Pull, StringNumber }
import ./necks { Neck }
import ./pedals { Pedal }

data Tables {
  e9: Copedent = Neck.e9.standard_copedent(),
  c6: Copedent = Neck.c6.standard_copedent(),
}

Tables is Json

fn Tables.on(self, neck: Neck) -> edit Copedent {
  match neck {
    :e9 => @e9
    :c6 => @c6
  }
}

live tables = storage.slot("tables", Tables {}, on.outside_change: restore_standard.stop())
live chosen_neck = storage.slot("neck", Neck.e9)

pub live neck = @chosen_neck.value
pub live copedent = @tables.value.on(@neck)
pub live is_standard = @copedent == @neck.standard_copedent()

pub fn choose_neck(chosen: Neck) { @chosen_neck.set(chosen) }

pub fn set_pull(pedal: Pedal, string: StringNumber, pull: Pull) {
  restore_standard.stop()
  edited = @neck
  @tables.change(it => it.on(edited).set_pull(pedal, string, pull))
}

pub fn tune(string: StringNumber, note: OpenNote) {
  restore_standard.stop()
  edited = @neck
  @tables.change(it => it.on(edited).tune(string, note))
}

// Any later edit stops this, which takes the Undo away before it can erase that edit.
pub action restore_standard() {
  restart if running

  (edited, before) = (@neck, @copedent)
  @tables.change(it => it.on(edited) = edited.standard_copedent())
  if await toasts.show_with_button("{edited.title} is back to standard.", "Undo") {
    @tables.change(it => it.on(edited) = before)
  }
}
