// Makes a folder seem to have been moved away. Landlock can't: it doesn't stop a file from being
// looked for or measured, or a link from being followed. So veil.c has each system call that takes
// a path held up, and a second process looks at where the path leads. That needs no privileges.
import glue

pub port Veil {
  // From now on, for this thread and every program that it starts, a path that goes into `hidden`
  // or through it leads nowhere. Nothing at or below `closed` can be read, listed or moved out,
  // unless it's in `own`. It fails if this machine can't do that.
  draw(hidden: [u8], closed: [List<u8>], own: [u8]) fails glue.LibraryError
}
