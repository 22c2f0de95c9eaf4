// A browser with no sound, for page tests. test/listen.mjs hears the real thing.
import ./amplifier { Speakers }

pub data NoSpeakers {}

pub NoSpeakers is Speakers {
  fn are_available(self) -> Bool { false }
}
