// The system calls behind inotify.stet. What to watch is decided in leftovers.stet.
// cc: -D_GNU_SOURCE
#include "stet.h"
#include <errno.h>
#include <stdlib.h>
#include <string.h>
#include <sys/inotify.h>
#include <unistd.h>

struct Watcher {
  int fd;
};

static void inotify_free_Watcher(Watcher *self) {
  close(self->fd);
  free(self);
}

static StetOutcome inotify_open(StetOutcome ok(Watcher *result)) {
  Watcher *self = malloc(sizeof *self);
  if (!self) return stet_fail("%s", strerror(ENOMEM));

  self->fd = inotify_init1(IN_NONBLOCK | IN_CLOEXEC);
  if (self->fd >= 0) return ok(self);
  int error = errno;
  free(self);
  return stet_fail("%s", strerror(error));
}

static StetOutcome inotify_Watcher_add(
    Watcher *self, Bytes path, Event event, StetOutcome ok(IntOrNone result)) {
  char *name = stet_allocate(path.size + 1);
  memcpy(name, path.data, path.size);
  uint32_t events = event == Event_opening ? IN_OPEN : IN_ACCESS | IN_CLOSE_NOWRITE;
  int watch = inotify_add_watch(self->fd, name, events | IN_MASK_ADD | IN_ONESHOT | IN_DONT_FOLLOW);
  if (watch >= 0) return ok((IntOrNone){.is_some = true, .value = watch});
  if (errno == ENOENT || errno == ENOTDIR || errno == EACCES) return ok((IntOrNone){0});
  return stet_fail("%s", errno == ENOSPC ? "there are too many files" : strerror(errno));
}

// Only files are watched, so no event has a name after it.
static StetOutcome inotify_Watcher_fired(Watcher *self, StetOutcome ok(IntList result)) {
  IntList watches = {0};
  struct inotify_event event;
  while (read(self->fd, &event, sizeof event) == sizeof event) {
    if (event.mask & IN_Q_OVERFLOW) return stet_fail("too many files were used");
    if (event.mask & (IN_OPEN | IN_ACCESS | IN_CLOSE_NOWRITE)) stet_push(&watches, event.wd);
  }

  return errno == EAGAIN ? ok(watches) : stet_fail("%s", strerror(errno));
}
