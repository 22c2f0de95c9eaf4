// How the guitar is set up. Each neck keeps its own table, in this browser.
import json { Json }
import storage
import widgets/toasts
import ./copedent { Copedent, OpenNote, Pull, StringNumber }
import ./necks { Neck }
import ./pedals { Pedal }

data Tables {
  e9: Copedent = Neck.e9.standard_copedent(),
  c6: Copedent = Neck.c6.standard_copedent(),
}

Tables is Json

fn Tables.on(self, neck: Neck) -> edit Copedent {
  match neck {
    :e9 => @e9
    :c6 => @c6
  }
}

live tables = storage.slot("tables", Tables {})
live chosen_neck = storage.slot("neck", Neck.e9)

pub live neck = @chosen_neck.value
pub live copedent = @tables.value.on(@neck)
pub live is_standard = @copedent == @neck.standard_copedent()

pub fn choose_neck(chosen: Neck) { @chosen_neck.set(chosen) }

pub fn set_pull(pedal: Pedal, string: StringNumber, pull: Pull) {
  edited = @neck
  @tables.change(it => it.on(edited).set_pull(pedal, string, pull))
}

pub fn tune(string: StringNumber, note: OpenNote) {
  edited = @neck
  @tables.change(it => it.on(edited).tune(string, note))
}

pub action restore_standard(edited: Neck) {
  restart if running for edited

  standard = edited.standard_copedent()
  before = @tables.change(it => replace(edit it.on(edited), standard))

  // A later edit to this neck takes the Undo away.
  is_undone = await race(
    () => toasts.show_with_button("{edited.title} is back to standard.", "Undo"),
    () => {
      await until @tables.value.on(edited) != standard
      false
    },
  )

  // A tab that was frozen may not have heard of that edit.
  if is_undone {
    @tables.change(it => if it.on(edited) == standard { it.on(edited) = before })
  }
}
