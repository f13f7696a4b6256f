// Sets up the cliffs that tests of several modules start from.
import random
import ./face { Exposure }
import ./history { Event }
import ./invent { Level }
import ./puzzle { Code }

pub fn code_of(text: Str) -> Code { Code.read(text) else panic("not a code") }

// Exposes a history that's written by hand. Its letters are always dealt the same way.
pub fn exposed(events: [Event]) -> Exposure {
  var rng = random.new(1)
  face.expose(events, edit rng)
}

// Invents a history and exposes it, whether or not it would make a fair puzzle.
pub fn invented(level: Level, seed: u32) -> (List<Event>, Exposure) {
  var rng = random.new(seed)
  events = invent.history(level, edit rng)
  (events, face.expose(events, edit rng))
}
