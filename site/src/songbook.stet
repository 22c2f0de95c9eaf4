// The song, which is saved in this browser apart from the tables, and its plan.
import json { Json }
import storage
import ./chart { Entry, Mistake }
import ./grips { Grip }
import ./notices
import ./setup
import ./tablature

// Neither field has a default, so a save that has lost one counts as damaged.
data Song { text: Text, grip: Grip }

Song is Json

live slot = storage.slot("song", Song { text: "G Em C D7 G", grip: :high })

pub live text = @slot.value.text
pub live grip = @slot.value.grip

live reading = read(@text)
live entries = @reading.0
pub live mistake = @reading.1
pub live arranged = tablature.arrange(@entries, setup.copedent, grips.strings_of(setup.neck, @grip))

fn read(typed: Str) -> (List<Entry>, Mistake?) {
  (chart.read(typed), none) catch found { ([], found) }
}

// After an edit that there was no room to save, the song on the page is the person's own again.
task report_damage {
  run while @slot.is_unreadable and not @slot.has_failed

  notice = "Your saved song couldn't be read, so the page has gone back to its first one."
  await notices.show_standing(notice)
}

pub fn set_text(typed: Text) { @slot.change(it => it.text = copy typed) }

pub fn choose_grip(chosen: Grip) { @slot.change(it => it.grip = chosen) }
