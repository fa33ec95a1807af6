// Works through the files of one command, and reports on them in the order that they were given.
//
// A few files are taken one after another, with each one's strips spread over the cores. Given
// plenty, each core takes the strips of a file of its own, and so never waits for the others. While
// a file is on its way to the disk, its core starts on the next.

import cli
import cores
import io
import printf
import semaphore { Semaphore }
import system
import tasks
import ./action { Action }
import ./changes { Stamp }
import ./contents { Sizes }
import ./damage
import ./listing { Entry, File }
import ./memory
import ./pgm
import ./plan { Job, Plan }
import ./repair
import ./saving
import ./turn { Turn }
import ./verifying { Tally }

// The disk is fastest with several files to sync at once. One that's waiting holds no buffers.
const files_per_core = 3

// A smaller frame has too few strips to share out.
const large_size = 4 << 20

// One bad file mustn't cost a night's work, so the others go ahead.
pub fn run(paths: [cli.File], action: Action) -> Tally {
  plan = Plan(paths, action)
  (given, entries) = (plan.given, plan.entries)
  (tally, stamps) = run_entries(plan)
  var late = List<Text>()
  if action is :pack(folder, _) | :unpack(folder) {
    saving.sync_names(folder, listing.subfolders_for(entries)) catch e { late.push(e.unquoted()) }
  }

  // A run can take hours, and a card may still be filling up.
  if action is :pack(_, _) | :verify(_) {
    for index, path in paths {
      late.append(given[index].news_in(listing.list(path, action.suffix()), action is :verify(_)))
    }
  }

  if action is :pack(_, _) {
    for index, entry in entries {
      (:file(file), some(stamp)) = (entry, stamps.get(index)) else continue
      if change_since(stamp, file) is some(message) { late.push(message) }
    }
  }

  if not tasks.is_canceled() {
    for message in late { _ = report(message) }
  }

  Tally { ..tally, has_failed: tally.has_failed or not late.is_empty() }
}

// Returns a failure, unless what's at the file's path is seen to have this stamp still.
fn change_since(stamp: Stamp, file: File) -> Text? {
  has_changed = changes.has_changed_since_read(file.place, stamp) catch e {
    return message_for(file, e)
  }

  if has_changed { file.change_message() } else { none }
}

fn message_for(file: File, error: io.Error) -> Text {
  if file.place is :named(_) or error.path == file.label {
    error.unquoted()
  } else {
    "{file.label}: {error.unquoted()}"
  }
}

// The stamp that each plain file that's done had when it was read, by its position in the entries.
type Stamps = Map<Int, Stamp>

fn run_entries(plan: Plan) -> (Tally, Stamps) {
  (entries, jobs) = (plan.entries, plan.jobs())
  core_count = cores.count()
  plenty = 2 * core_count

  // A few frames still get all the cores if they come with many small files.
  has_few_large = jobs.count(job => is_large(job, entries)) < plenty
  var whole = List<Job>(), spread = List<Int>()
  for job in jobs {
    if jobs.size < plenty or (has_few_large and is_large(job, entries)) {
      spread.extend(job)
    } else {
      whole.push(job)
    }
  }

  with Board = Progress { outcomes: List.filled(entries.size, none) } {
    if not whole.is_empty() { cores.each(core_count, _ => work_through(whole, plan)) }

    with Turn = Semaphore(1) { work_on(spread.sorted(), plan) }
    (Board.tally(plan.files_found()), Board.take_stamps())
  }
}

fn is_large(job: [Int], entries: [Entry]) -> Bool {
  job.any(index => {
    entries.get(index) is some(:file(file)) and file.stat is some(stat) and stat.size > large_size
  })
}

// Takes jobs on this core until none are left.
fn work_through(jobs: [Job], plan: Plan) {
  with Turn = Semaphore(1) {
    _ = tasks.map([0; files_per_core], _ => {
      while jobs.get(Board.next_job()) is some(job) { work_on(job, plan) }
    })
  }
}

fn work_on(job: [Int], plan: Plan) {
  for index in job {
    entry = plan.entries.get(index) else panic("a job lists the command's files")
    Board.finish(index, outcome_of(entry, plan))
  }
}

// A line for standard output, or one for standard error. A file that matches its backup has
// neither, and nor has one that a signal stopped.
type Outcome = done(Text, Stamp?) | unmatched(Text) | failed(Text) | matched | stopped

fn outcome_of(entry: Entry, plan: Plan) -> Outcome {
  if tasks.is_canceled() { return :stopped }
  file = match entry {
    :file(found) => found
    :failure(message) => return :failed(message)
  }

  (made, stamp) = plan.action.apply(file, plan.inputs) catch e {
    return :failed(match e {
      tasks.CancelReason(_) | io.Error { reason: :canceled, .. } => return :stopped
      io.Error(error) => message_for(file, error)
      pgm.Problem(problem) => "{file.label}: {problem.message}"
      damage.Damage(found) => "{file.label}: {found.message}"
      memory.TooLarge(problem) => "{file.label}: {problem}"
      saving.NameTaken(taken) => "{file.label}: {taken}"
      repair.Refusal(refusal) => "{file.label}: {refusal}"
    })
  }

  name = printf.replace_control_chars(file.label)
  match made {
    :done(sizes) => :done("{name}: {describe(sizes)}", stamp)
    :repaired(sizes) => :done("{name}: {describe(sizes)}, repaired", stamp)
    :outdated => :failed(file.change_message())
    :compared(:matches) => :matched
    :compared(finding) => :unmatched("{name}: {finding.name}")
  }
}

fn describe(sizes: Sizes) -> Text {
  match sizes {
    :frame(raw, packed) => {
      percent = (100.0 * F64(packed) / F64(raw)).to_fixed(1)
      "{raw} bytes raw, {packed} packed ({percent}%)"
    }
    :stored(size) => "{size} bytes stored"
  }
}

// An outcome is kept until all those before it have been printed.
type Progress {
  outcomes: List<Outcome?>,
  jobs_started: Size = 0,
  printed: Size = 0,
  matched: Size = 0,
  has_failed: Bool = false,
  stamps: Stamps = Map(),
}

locked port Board = Progress { next_job, finish, tally, take_stamps }

fn Progress.next_job(edit self) -> Size {
  @jobs_started += 1
  @jobs_started - 1
}

fn Progress.finish(edit self, index: Size, take outcome: Outcome) {
  if index >= @outcomes.size { panic("each file has a place on the board") }
  @outcomes[index] = outcome
  while @printed < @outcomes.size and @outcomes[@printed].take() is some(next) {
    match next {
      :done(line, _) | :unmatched(line) => Console.print(line)
      :failed(message) => _ = report(message)
      :matched => @matched += 1
      :stopped => {}
    }

    if next is :done(_, some(stamp)) { @stamps[@printed] = stamp }
    if next is not :done(_, _) | :matched { @has_failed = true }

    @printed += 1
  }
}

fn Progress.tally(self, found: Size) -> Tally {
  Tally { found, matched: @matched, has_failed: @has_failed }
}

fn Progress.take_stamps(edit self) -> Stamps { replace(edit @stamps, Map()) }

// Prints a failure, and returns the exit code for it.
pub fn report(message: Str) -> u8 { io.report(1, "rawpack: {system.unquoted_line(message)}") }
