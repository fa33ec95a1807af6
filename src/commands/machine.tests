// Sets up and looks at the simulated machine's disk.
import file_details
import io
import system
import server/scenarios

pub fn make_link(target: Str, at: Str) {
  scenarios.main_host().run_function(() => {
    file_details.make_symlink(system.any_path(target), system.any_path(at)) catch e { panic("{e}") }
  })
}

pub fn make_pipe(at: Str) {
  scenarios.main_host().run_function(() => {
    file_details.make_pipe(system.any_path(at), 0o644) catch e { panic("{e}") }
  })
}

pub fn move(from: Str, to: Str) {
  scenarios.main_host().run_function(() => {
    io.rename(system.any_path(from), system.any_path(to), durable: false) catch e { panic("{e}") }
  })
}

pub fn remove(path: Str) {
  scenarios.main_host().run_function(() => {
    io.remove(system.any_path(path), durable: false) catch e { panic("{e}") }
  })
}

// Unlike the disk's `files`, this has links, pipes and folders too.
pub fn names_in(folder: Str) -> List<Text> {
  scenarios.main_host().run_function(() => {
    io.list_names(system.any_path(folder)) catch e { panic("{e}") }
  })
}

pub fn deny(path: Str) {
  scenarios.main_host().edit_disk(disk => disk.denied.push(path))
}

pub fn chmod(path: Str, mode: Int) {
  scenarios.main_host().run_function(() => {
    file_details.chmod(system.any_path(path), mode) catch e { panic("{e}") }
  })
}

// Counts each write, sync, rename and the like that has been tried so far.
pub fn changes() -> Int { scenarios.main_host().edit_disk(disk => disk.changes_tried) }
