// How the guitar is set up: which neck is chosen, and the edits that can be made to its table.
import storage
import widgets/toasts
import ./copedent { OpenNote, Pull, StringNumber }
import ./necks { Neck }
import ./pedals { Pedal }
import ./saves

live chosen_neck = storage.slot("neck", Neck.e9)

pub live neck = @chosen_neck.value
pub live copedent = saves.tables.on(@neck)
pub live is_standard = @copedent == @neck.standard_copedent()

pub fn choose_neck(chosen: Neck) { @chosen_neck.set(chosen) }

pub fn set_pull(pedal: Pedal, string: StringNumber, pull: Pull) {
  edited = @neck
  saves.change_tables(it => it.on(edited).set_pull(pedal, string, pull))
}

pub fn tune(string: StringNumber, note: OpenNote) {
  edited = @neck
  saves.change_tables(it => it.on(edited).tune(string, note))
}

pub action restore_standard(edited: Neck) {
  restart if running for edited

  standard = edited.standard_copedent()
  before = saves.change_tables(it => replace(edit it.on(edited), standard))

  // A later edit to this neck takes the Undo away.
  is_undone = await race(
    () => toasts.show_with_button("{edited.title} is back to standard.", "Undo"),
    () => {
      await until saves.tables.on(edited) != standard
      false
    },
  )

  // A tab that was frozen may not have heard of that edit.
  if is_undone {
    saves.change_tables(it => if it.on(edited) == standard { it.on(edited) = before })
  }
}
