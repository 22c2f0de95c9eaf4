// A plain model of what one player can hold, for the models of the suggestions and of the song.
import ./pedals { Pedals }

pub fn is_holdable(down: Pedals) -> Bool {
  letters = down.list().map(pedal => pedal.letter).join("")
  ["AC", "DG", "EF", "EV", "FV"].all(pair => not (letters.has(pair[0]) and letters.has(pair[1])))
}
