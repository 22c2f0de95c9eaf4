// Keeps each neck's table in this browser, and rescues what's still good in a damaged save.
import json { Json }
import storage
import ./copedent { Copedent }
import ./necks { Neck }
import ./notices

pub data Tables {
  e9: Copedent = Neck.e9.standard_copedent(),
  c6: Copedent = Neck.c6.standard_copedent(),
}

pub Tables is Json

pub fn Tables.on(self, neck: Neck) -> edit Copedent {
  match neck {
    :e9 => @e9
    :c6 => @c6
  }
}

// These two read the same save. The first gets all of it or none, does all the writing, and puts
// aside a damaged save at the next edit. Until then, the good tables are rescued from the second.
live decoded_save = storage.slot("tables", Tables {})
live raw_save = storage.slot("tables", "", from_text: as_it_is)

fn as_it_is(text: Str) -> Text? { Text(text) }

// After an edit that there was no room to save, the decoded tables are newer than the raw text.
live is_damaged = @decoded_save.is_unreadable and not @decoded_save.has_failed

pub live tables = if @is_damaged { rescued_from(@raw_save.value) } else { @decoded_save.value }

pub fn change_tables<R: Owned>(make_change: pure fn(edit Tables) -> R) -> R {
  // A tab that was frozen may not have heard that the save was damaged.
  @decoded_save.read_again()
  @raw_save.read_again()
  rescued = if @is_damaged { some(@tables) } else { none }
  @decoded_save.change(it => {
    if rescued is some(good) { it = good }
    make_change(edit it)
  })
}

fn rescued_from(text: Str) -> Tables {
  var rescued = Tables {}
  for neck in Neck.all {
    if table_in(text, neck) is some(good) { rescued.on(neck) = good }
  }

  rescued
}

// The damage may have broken the JSON itself, so this reads only the neck's own part. That runs
// from its name to the next closing brace, since a table has no braces inside it.
fn table_in(save: Str, neck: Neck) -> Copedent? {
  for part in save.split_text("\"{neck.name}\"") {
    value = part.trim().strip_prefix(":") else continue
    end = value.find('}') else continue
    if json.try_decode<Copedent>(value[..=end]) is some(good) { return good }
  }

  none
}

live damaged_necks =
  Neck.all.filter(neck => @is_damaged and table_in(@raw_save.value, neck) is none)

task report_damage {
  run while not @damaged_necks.is_empty()
  restart on @damaged_necks

  notice = match @damaged_necks {
    [only] =>
      "Your saved table for {only.title} couldn't be read, so that neck has its standard one."
    else => "Your saved tables for {Neck.e9.title} and {Neck.c6.title} couldn't be read, so both necks have their standard ones."
  }

  await notices.show_standing(notice)
}
