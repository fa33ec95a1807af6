// Works through the files of one command, and reports on them in the order that they were given.
//
// A few files are taken one after another, with each one's strips spread over the cores. Given
// plenty, each core takes the strips of a file of its own, and so never waits for the others. While
// a file is on its way to the disk, its core starts on the next.

import cli
import cores
import io
import printf
import semaphore { Semaphore }
import system
import tasks
import ./action { Action }
import ./contents { Sizes }
import ./damage
import ./last_look { ReadStamps, Stamps }
import ./listing { Entry }
import ./memory
import ./pgm
import ./plan { Job, Plan }
import ./repair
import ./saving
import ./turn { Turn }
import ./verifying { Tally }

// The disk is fastest with several files to sync at once. One that's waiting holds no buffers.
const files_per_core = 3

// A smaller frame has too few strips to share out.
const large_size = 4 << 20

// One bad file mustn't cost a night's work, so the others go ahead.
pub fn run(paths: [cli.File], action: Action) -> Tally {
  plan = Plan(paths, action)
  with Stamps = ReadStamps {} {
    tally = run_entries(plan)
    late = finish(plan)
    if not tasks.is_canceled() {
      for message in late { _ = report(message) }
    }

    Tally { ..tally, has_failed: tally.has_failed or not late.is_empty() }
  }
}

// Does what's left once each file has had its turn, and returns the failures.
fn finish(plan: Plan) -> List<Text> {
  match plan.action {
    :pack(folder, _) => sync_names(folder, plan) + last_look.after_pack(plan)
    :unpack(folder) => sync_names(folder, plan)
    :verify(_) => last_look.after_verify(plan)
    :check => []
  }
}

fn sync_names(folder: Path, plan: Plan) -> List<Text> {
  saving.sync_names(folder, listing.subfolders_for(plan.entries)) catch e { return [e.unquoted()] }

  []
}

fn run_entries(plan: Plan) -> Tally {
  (entries, jobs) = (plan.entries, plan.jobs())
  core_count = cores.count()
  plenty = 2 * core_count

  // A few frames still get all the cores if they come with many small files.
  has_few_large = jobs.count(job => is_large(job, entries)) < plenty
  var whole = List<Job>(), spread = List<Int>()
  for job in jobs {
    if jobs.size < plenty or (has_few_large and is_large(job, entries)) {
      spread.extend(job)
    } else {
      whole.push(job)
    }
  }

  with Board = Progress { outcomes: List.filled(entries.size, none) } {
    if not whole.is_empty() { cores.each(core_count, _ => work_through(whole, plan)) }

    with Turn = Semaphore(1) { work_on(spread.sorted(), plan) }
    Board.tally(plan.files_found())
  }
}

fn is_large(job: [Int], entries: [Entry]) -> Bool {
  job.any(index => {
    entries.get(index) is some(:file(file)) and file.stat is some(stat) and stat.size > large_size
  })
}

// Takes jobs on this core until none are left.
fn work_through(jobs: [Job], plan: Plan) {
  with Turn = Semaphore(1) {
    _ = tasks.map([0; files_per_core], _ => {
      while jobs.get(Board.next_job()) is some(job) { work_on(job, plan) }
    })
  }
}

fn work_on(job: [Int], plan: Plan) {
  for index in job { Board.finish(index, outcome_of(plan, index)) }
}

// A line for standard output, or one for standard error. A file that matches its backup has
// neither, and nor has one that a signal stopped.
type Outcome = done(Text) | unmatched(Text) | failed(Text) | matched | stopped

fn outcome_of(plan: Plan, index: Int) -> Outcome {
  if tasks.is_canceled() { return :stopped }
  entry = plan.entries.get(index) else panic("a job lists the command's files")
  file = match entry {
    :file(found) => found
    :failure(message) => return :failed(message)
  }

  made = plan.action.apply(file, plan.inputs) catch e {
    return :failed(match e {
      tasks.CancelReason(_) | io.Error { reason: :canceled, .. } => return :stopped
      io.Error(error) => file.failure_message(error)
      pgm.Problem(problem) => "{file.label}: {problem.message}"
      damage.Damage(found) => "{file.label}: {found.message}"
      memory.TooLarge(problem) => "{file.label}: {problem}"
      saving.NameTaken(taken) => "{file.label}: {taken}"
      repair.Refusal(refusal) => "{file.label}: {refusal}"
    })
  }

  if made.stamp() is some(stamp) { Stamps.note(index, stamp) }
  name = printf.replace_control_chars(file.label)
  match made {
    :packed(sizes, _) | :unpacked(sizes) => :done("{name}: {describe(sizes)}")
    :repaired(sizes, _) => :done("{name}: {describe(sizes)}, repaired")
    :outdated => :failed(file.change_message())
    :compared(:matches) => :matched
    :compared(finding) => :unmatched("{name}: {finding.name}")
  }
}

fn describe(sizes: Sizes) -> Text {
  match sizes {
    :frame(raw, packed) => {
      percent = (100.0 * F64(packed) / F64(raw)).to_fixed(1)
      "{raw} bytes raw, {packed} packed ({percent}%)"
    }
    :stored(size) => "{size} bytes stored"
  }
}

// An outcome is kept until all those before it have been printed.
type Progress {
  outcomes: List<Outcome?>,
  jobs_started: Size = 0,
  printed: Size = 0,
  matched: Size = 0,
  has_failed: Bool = false,
}

locked port Board = Progress { next_job, finish, tally }

fn Progress.next_job(edit self) -> Size {
  @jobs_started += 1
  @jobs_started - 1
}

fn Progress.finish(edit self, index: Size, take outcome: Outcome) {
  if index >= @outcomes.size { panic("each file has a place on the board") }
  @outcomes[index] = outcome
  while @printed < @outcomes.size and @outcomes[@printed].take() is some(next) {
    match next {
      :done(line) | :unmatched(line) => Console.print(line)
      :failed(message) => _ = report(message)
      :matched => @matched += 1
      :stopped => {}
    }

    if next is not :done(_) | :matched { @has_failed = true }

    @printed += 1
  }
}

fn Progress.tally(self, found: Size) -> Tally {
  Tally { found, matched: @matched, has_failed: @has_failed }
}

// Prints a failure, and returns the exit code for it.
pub fn report(message: Str) -> u8 { io.report(1, "rawpack: {system.unquoted_line(message)}") }
