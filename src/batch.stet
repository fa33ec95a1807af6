// Runs one command on all of its files: plans them, has the cores work through them, and takes the
// last look.

import cli
import tasks
import ./action { Action }
import ./board { Board, Progress }
import ./last_look { ReadStamps, Stamps }
import ./listing
import ./plan { Plan }
import ./saving
import ./verifying { Tally }
import ./workers

// One bad file mustn't cost a night's work, so the others go ahead.
pub fn run(paths: [cli.File], action: Action) -> Tally {
  plan = Plan(paths, action)
  with Stamps = ReadStamps {} {
    tally = with Board = Progress(plan.entries.size) {
      workers.run(plan)
      Board.tally(plan.files_found())
    }

    late = finish(plan)
    if not tasks.is_canceled() {
      for message in late { _ = board.print_failure(message) }
    }

    Tally { ..tally, has_failed: tally.has_failed or not late.is_empty() }
  }
}

// Does what's left once each file has had its turn, and returns the failures.
fn finish(plan: Plan) -> List<Text> {
  match plan.action {
    :pack(folder, _) => sync_names(folder, plan) + last_look.after_pack(plan)
    :unpack(folder) => sync_names(folder, plan)
    :verify(_) => last_look.after_verify(plan)
    :check => []
  }
}

fn sync_names(folder: Path, plan: Plan) -> List<Text> {
  saving.sync_names(folder, listing.subfolders_for(plan.entries)) catch e { return [e.unquoted()] }

  []
}
