import system { FakeDisk }

with Fs, Disk, FileInfo, FileControl = FakeDisk.new()

// What happens to a file, and whether that's a change since it was opened, read and listed.
table Event | changed: (Bool, Bool, Bool) {
  nothing   | (false, false, false)
  grown     | (true, true, true)
  replaced  | (false, true, true)
  removed   | (false, true, false)
}

test "a replaced file has changed for pack and verify, and a removed one only for pack" {
  event = each(Event.all)
  io.save("file", "hello")
  (file, place) = (io.open("file"), Place.named("file"))
  before = file.stat()
  match event {
    :nothing => {}
    :grown => io.open_to_write("file").resize(9)
    :replaced => io.save("file", "goodbye")
    :removed => io.remove("file")
  }

  expect has_changed_since_opened(file, before) == event.changed.0
  expect has_changed_since_read(place, stamp_of(before)) == event.changed.1
  expect has_changed_since_listed(before, place.stat()) == event.changed.2
}
