// Prints the files' outcomes in the order that they were given, whichever core finishes first.

import io
import system
import ./outcome { Outcome }
import ./verifying { Tally }

// An outcome is kept until all those before it have been printed.
pub type Progress {
  outcomes: List<Outcome?>,
  printed: Size = 0,
  matched: Size = 0,
  has_failed: Bool = false,
}

pub locked port Board = Progress { finish, tally }

pub fn Progress.new(count: Size) -> Progress { Progress { outcomes: List.filled(count, none) } }

pub fn Progress.finish(edit self, index: Size, take outcome: Outcome) {
  if index >= @outcomes.size { panic("each file has a place on the board") }
  @outcomes[index] = outcome
  while @printed < @outcomes.size and @outcomes[@printed].take() is some(next) {
    match next {
      :done(line) | :unmatched(line) => Console.print(line)
      :failed(message) => _ = print_failure(message)
      :matched => @matched += 1
      :stopped => {}
    }

    if next is not :done(_) | :matched { @has_failed = true }

    @printed += 1
  }
}

pub fn Progress.tally(self, found: Size) -> Tally {
  Tally { found, matched: @matched, has_failed: @has_failed }
}

// Returns the exit code for a failure.
pub fn print_failure(message: Str) -> u8 {
  io.report(1, "rawpack: {system.unquoted_line(message)}")
}
