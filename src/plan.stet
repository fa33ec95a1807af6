// Decides which files a command works on, before any of them is touched.

import cli
import unicode
import ./action { Action }
import ./listing { Entry, Identity, Listing }
import ./overlap

// `given` has a listing for each path on the command line, and `inputs` has all the files and
// folders in those. The `entries` are reported in order, and are known by their positions.
pub data Plan {
  action: Action,
  paths: [cli.File],
  given: List<Listing>,
  entries: List<Entry>,
  inputs: Set<Identity>,
} where given.size == paths.size

pub fn Plan.new(paths: [cli.File], action: Action) -> Plan {
  given = paths.map(path => listing.list(path, action.suffix()))
  (entries, inputs) = (entries_of(given, action), listing.identities_in(given))
  Plan { action, paths, given, entries, inputs }
}

// Puts a failure in place of each path whose backups would lie on a card.
fn entries_of(given: [Listing], action: Action) -> List<Entry> {
  overlaps: List<overlap.Overlap?> = match action {
    :pack(folder, _) | :verify(folder) => overlap.find(given, folder)
    :unpack(_) | :check => List.filled(given.size, none)
  }

  var entries = List<Entry>()
  for index, one in given {
    match overlaps[index] {
      none => entries.extend(one.entries)
      some(found) => {
        entries.push(:failure("{one.label}: {found.message()}"))

        // Comparing does the other card no harm, so these files still count.
        if action is :verify(_) and (found is :other(_) or not one.is_folder()) {
          entries.extend(one.entries)
        }
      }
    }
  }

  entries
}

pub fn Plan.files_found(self) -> Size {
  @entries.count(entry => entry is :file(file) and file.stat is not none)
}

// The positions of some entries that have to be taken one after another.
pub type Job = List<Size>

// Files that need one name make one job, so that it's always the first that gets the name. One of
// them may need it for a folder. Some disks ignore case.
pub fn Plan.jobs(self) -> List<Job> {
  results = @entries.map(entry => match entry {
    :file(file) => unicode.lower(listing.join(file.subfolder, @action.saved_name(file.name)))
    :failure(_) => ""
  })

  names = Set.of(results)
  indexes = List.filled_by(results.size, index => Size(index))
  jobs = indexes.group_by(index => {
    listing.paths_down_to(results[index]).first_where(path => names.has(path)) else results[index]
  })

  jobs.values()
}
