// Looks at the given paths once more as a run ends, and returns a failure for each thing that's
// amiss. A run can take hours, and a card may still be filling up. changes.stet says what counts as
// a change.

import io
import ./changes { Stamp }
import ./listing { File, Listing }
import ./plan { Plan }

// The stamp that each plain file that `pack` has backed up had when it was read, by its position in
// the plan.
pub data ReadStamps { by_position: Map<Int, Stamp> = Map() }

pub locked port Stamps = ReadStamps { note, take_all }

pub fn ReadStamps.note(edit self, index: Int, stamp: Stamp) { @by_position[index] = stamp }
pub fn ReadStamps.take_all(edit self) -> Map<Int, Stamp> { replace(edit @by_position, Map()) }

// A change since the listing does no harm if the file was read after it, so this goes by the
// stamps.
pub fn after_pack(plan: Plan) -> List<Text> {
  var failures = list_again(plan).filter_map(news => match news {
    :added(message) => some(message)
    :changed(_) => none
  })

  stamps = Stamps.take_all()
  for index, entry in plan.entries {
    (:file(file), some(stamp)) = (entry, stamps.get(index)) else continue
    if change_since(stamp, file) is some(message) { failures.push(message) }
  }

  failures
}

pub fn after_verify(plan: Plan) -> List<Text> {
  list_again(plan).map(news => match news {
    :added(message) | :changed(message) => message
  })
}

// Returns a failure, unless what's at the file's path is seen to have this stamp still.
fn change_since(stamp: Stamp, file: File) -> Text? {
  has_changed = changes.has_changed_since_read(file.place, stamp) catch e {
    return file.failure_message(e)
  }

  if has_changed { file.change_message() } else { none }
}

// An entry that the first listing lacked, or else a file that has changed since then.
type News = added(Text) | changed(Text)

fn list_again(plan: Plan) -> List<News> {
  var all = List<News>()
  for index, path in plan.paths {
    all.append(news_between(plan.given[index], listing.list(path, plan.action.suffix())))
  }

  all
}

fn news_between(first: Listing, later: Listing) -> List<News> {
  var known = Map<Text, io.Stat?>()
  for entry in first.entries {
    match entry {
      :file(file) => known[file.label] = file.stat
      :failure(message) => known[message] = none
    }
  }

  later.entries.filter_map(entry => match entry {
    :failure(message) => if known.has(message) { none } else { some(News.added(message)) }
    :file(file) => match known.get(file.label) {
      none => some(News.added("{file.label}: it appeared during the run"))
      some(stat) if changes.has_changed_since_listed(stat, file.stat) =>
        some(News.changed(file.change_message()))
      some(_) => none
    }
  })
}
