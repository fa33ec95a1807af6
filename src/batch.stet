// Works through the files of one command, and reports on them in the order that they were given.
//
// A few files are taken one after another, with each one's strips spread over the cores. Given
// plenty, each core takes the strips of a file of its own, and so never waits for the others. While
// a file is on its way to the disk, its core starts on the next.

import cli
import cores
import semaphore { Semaphore }
import tasks
import ./action { Action }
import ./board { Board, Progress }
import ./last_look { ReadStamps, Stamps }
import ./listing { Entry }
import ./outcome { outcome_of }
import ./plan { Job, Plan }
import ./saving
import ./turn { Turn }
import ./verifying { Tally }

// The disk is fastest with several files to sync at once. One that's waiting holds no buffers.
const files_per_core = 3

// A smaller frame has too few strips to share out.
const large_size = 4 << 20

// One bad file mustn't cost a night's work, so the others go ahead.
pub fn run(paths: [cli.File], action: Action) -> Tally {
  plan = Plan(paths, action)
  with Stamps = ReadStamps {} {
    tally = run_entries(plan)
    late = finish(plan)
    if not tasks.is_canceled() {
      for message in late { _ = board.print_failure(message) }
    }

    Tally { ..tally, has_failed: tally.has_failed or not late.is_empty() }
  }
}

// Does what's left once each file has had its turn, and returns the failures.
fn finish(plan: Plan) -> List<Text> {
  match plan.action {
    :pack(folder, _) => sync_names(folder, plan) + last_look.after_pack(plan)
    :unpack(folder) => sync_names(folder, plan)
    :verify(_) => last_look.after_verify(plan)
    :check => []
  }
}

fn sync_names(folder: Path, plan: Plan) -> List<Text> {
  saving.sync_names(folder, listing.subfolders_for(plan.entries)) catch e { return [e.unquoted()] }

  []
}

fn run_entries(plan: Plan) -> Tally {
  (entries, jobs) = (plan.entries, plan.jobs())
  core_count = cores.count()
  plenty = 2 * core_count

  // A few frames still get all the cores if they come with many small files.
  has_few_large = jobs.count(job => is_large(job, entries)) < plenty
  var whole = List<Job>(), spread = List<Int>()
  for job in jobs {
    if jobs.size < plenty or (has_few_large and is_large(job, entries)) {
      spread.extend(job)
    } else {
      whole.push(job)
    }
  }

  with Board = Progress(entries.size), Queue = JobCount {} {
    if not whole.is_empty() { cores.each(core_count, _ => work_through(whole, plan)) }

    with Turn = Semaphore(1) { work_on(spread.sorted(), plan) }
    Board.tally(plan.files_found())
  }
}

fn is_large(job: [Int], entries: [Entry]) -> Bool {
  job.any(index => {
    entries.get(index) is some(:file(file)) and file.stat is some(stat) and stat.size > large_size
  })
}

type JobCount { started: Size = 0 }

locked port Queue = JobCount { next_job }

fn JobCount.next_job(edit self) -> Size {
  @started += 1
  @started - 1
}

// Takes jobs on this core until none are left.
fn work_through(jobs: [Job], plan: Plan) {
  with Turn = Semaphore(1) {
    _ = tasks.map([0; files_per_core], _ => {
      while jobs.get(Queue.next_job()) is some(job) { work_on(job, plan) }
    })
  }
}

fn work_on(job: [Int], plan: Plan) {
  for index in job { Board.finish(index, outcome_of(plan, index)) }
}
