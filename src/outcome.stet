// Runs the command on one of its entries, and puts what came of that in words.

import io
import printf
import tasks
import ./contents { Sizes }
import ./damage
import ./last_look { Stamps }
import ./memory
import ./pgm
import ./plan { Plan }
import ./repair
import ./saving

// A line for standard output, or one for standard error. A file that matches its backup has
// neither, and nor has one that a signal stopped.
pub type Outcome = done(Text) | unmatched(Text) | failed(Text) | matched | stopped

pub fn outcome_of(plan: Plan, index: Size) -> Outcome {
  if tasks.is_canceled() { return :stopped }
  entry = plan.entries.get(index) else panic("a job lists the command's files")
  file = match entry {
    :file(found) => found
    :failure(message) => return :failed(message)
  }

  report = plan.action.apply(file, plan.inputs) catch e {
    return :failed(match e {
      tasks.CancelReason(_) | io.Error { reason: :canceled, .. } => return :stopped
      io.Error(error) => file.failure_message(error)
      pgm.Problem(problem) => "{file.label}: {problem.message}"
      damage.Damage(found) => "{file.label}: {found.message}"
      memory.TooLarge(problem) => "{file.label}: {problem}"
      saving.NameTaken(taken) => "{file.label}: {taken}"
      repair.Refusal(refusal) => "{file.label}: {refusal}"
    })
  }

  if report.stamp() is some(stamp) { Stamps.note(index, stamp) }
  name = printf.replace_control_chars(file.label)
  match report {
    :packed(sizes, _) | :unpacked(sizes) => :done("{name}: {describe(sizes)}")
    :repaired(sizes, _) => :done("{name}: {describe(sizes)}, repaired")
    :outdated => :failed(file.change_message())
    :compared(:matches) => :matched
    :compared(finding) => :unmatched("{name}: {finding.name}")
  }
}

fn describe(sizes: Sizes) -> Text {
  match sizes {
    :frame(raw, packed) => {
      percent = (100.0 * F64(packed) / F64(raw)).to_fixed(1)
      "{raw} bytes raw, {packed} packed ({percent}%)"
    }
    :stored(size) => "{size} bytes stored"
  }
}
