// Linux's Landlock, by which a process with no privileges can give up access to files. Stet has no
// raw system calls, so landlock.c makes them.
import glue

pub port Landlock {
  // The version of the kernel's interface, or 0 if it has none.
  version() readonly -> Int

  // From now on this thread, and every program that it starts, can only read what's at or below
  // `readable`, and only change what's at or below `writable`.
  restrict(readable: [List<u8>], writable: [List<u8>]) fails glue.LibraryError
}
