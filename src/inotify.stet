// Linux's inotify, for the events that std's watches leave out: that a file was opened or read.
import glue

pub foreign type Watcher

// `reading` also covers opening it just to read, since it may then be mapped into memory.
pub type Event = reading | opening

pub port Inotify {
  open() -> Watcher fails glue.LibraryError

  // Returns the watch's number, or none if the file has gone or this user may not read it.
  Watcher.add(edit self, path: [u8], event: Event) -> Int? fails glue.LibraryError

  // Returns the numbers of the watches whose events have happened, in any process.
  Watcher.fired(edit self) -> List<Int> fails glue.LibraryError
}
