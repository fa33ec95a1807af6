// Shares a plan's files among the cores.
//
// A few files are taken one after another, with each one's strips spread over the cores. Given
// plenty, each core takes the strips of a file of its own, and so never waits for the others. While
// a file is on its way to the disk, its core starts on the next.

import cores
import semaphore { Semaphore }
import tasks
import ./board { Board }
import ./listing { Entry }
import ./outcome { outcome_of }
import ./plan { Job, Plan }
import ./turn { Turn }

// The disk is fastest with several files to sync at once. One that's waiting holds no buffers.
const files_per_core = 3

// A smaller frame has too few strips to share out.
const large_size = 4 << 20

// Puts an outcome on the board for each entry.
pub fn run(plan: Plan) {
  (entries, jobs) = (plan.entries, plan.jobs())
  core_count = cores.count()
  plenty = 2 * core_count

  // A few frames still get all the cores if they come with many small files.
  has_few_large = jobs.count(job => is_large(job, entries)) < plenty
  var whole = List<Job>(), spread = List<Size>()
  for job in jobs {
    if jobs.size < plenty or (has_few_large and is_large(job, entries)) {
      spread.extend(job)
    } else {
      whole.push(job)
    }
  }

  if not whole.is_empty() {
    with Queue = JobCount {} { cores.each(core_count, _ => work_through(whole, plan)) }
  }

  with Turn = Semaphore(1) { work_on(spread.sorted(), plan) }
}

fn is_large(job: [Size], entries: [Entry]) -> Bool {
  job.any(index => {
    entries.get(index) is some(:file(file)) and file.stat is some(stat) and stat.size > large_size
  })
}

type JobCount { started: Size = 0 }

locked port Queue = JobCount { next_job }

fn JobCount.next_job(edit self) -> Size {
  @started += 1
  @started - 1
}

// Takes jobs on this core until none are left.
fn work_through(jobs: [Job], plan: Plan) {
  with Turn = Semaphore(1) {
    _ = tasks.map([0; files_per_core], _ => {
      while jobs.get(Queue.next_job()) is some(job) { work_on(job, plan) }
    })
  }
}

fn work_on(job: [Size], plan: Plan) {
  for index in job { Board.finish(index, outcome_of(plan, index)) }
}
