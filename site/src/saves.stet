// Finds what's still good in a damaged save.
import json
import ./copedent { Copedent }
import ./necks { Neck }

// The damage may have broken the JSON itself, so this reads only the neck's own part. That runs
// from its name to the next closing brace, since a table has no braces inside it.
pub fn table_in(save: Str, neck: Neck) -> Copedent? {
  for part in save.split_text("\"{neck.name}\"") {
    value = part.trim().strip_prefix(":") else continue
    end = value.find('}') else continue
    if json.try_decode<Copedent>(value[..=end]) is some(good) { return good }
  }

  none
}
