// Says how much memory a file may take. Running out would end the whole run, so a file that asks
// for too much is refused first.

import cores
import runtime

pub data TooLarge {}

TooLarge is Shown {
  fn text(self) -> Text { "it would take too much memory on this machine" }
}

// No strip of a frame that's up to 65,536 wide takes this much.
const min_for_strip = 64 << 20

// How many bytes of a file may be held, and how many the coding of one of its strips may take.
pub type Room { pub readonly for_file: Size, for_strip: Size }

pub fn Room.new(for_file: Size, for_strip: Size) -> Room { Room { for_file, for_strip } }

pub const unlimited = Room(Size.max_items(), Size.max_items())

// Half of the memory is left for all else, and every core may be coding a strip.
pub fn Room.within(limit: Size, core_count: Size) -> Room {
  require core_count > 0

  Room(limit / 2, max(limit / 2 / core_count, min_for_strip))
}

pub fn Room.on_this_machine() -> Room {
  limit = runtime.read(:memory_limit) else return unlimited
  Room.within(Size.of(limit) else return unlimited, cores.count())
}

pub fn Room.check_held(self, bytes: Int) {
  if bytes > @for_file { fail TooLarge {} }
}

pub fn Room.check_strip(self, bytes: Int) {
  if bytes > @for_strip { fail TooLarge {} }
}
