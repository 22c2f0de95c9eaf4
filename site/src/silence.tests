// A browser with no sound, for page tests. test/listen.mjs hears the real thing.
import ./speakers { Speakers }

pub data NoSpeakers {}

pub NoSpeakers is Speakers {
  fn are_available(self) -> Bool { false }
}
