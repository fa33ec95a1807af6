// A core codes one file at a time, so that its buffers stay in the cache. Its other tasks can still
// open and sync their files meanwhile.

import semaphore { Semaphore }

pub shared port Turn = Semaphore

pub fn in_turn<T: Owned, E>(code: fn() -> T fails E) -> T { semaphore.with_permit(Turn, code) }
