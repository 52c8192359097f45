// probe PATH... makes each system call that takes a path, and prints how it ended. The calls that
// take a folder's descriptor are given 7.
#define _GNU_SOURCE
#include <errno.h>
#include <fcntl.h>
#include <linux/openat2.h>
#include <stdio.h>
#include <string.h>
#include <sys/inotify.h>
#include <sys/socket.h>
#include <sys/stat.h>
#include <sys/syscall.h>
#include <sys/un.h>
#include <unistd.h>

#define TRY(call, ...) \
  printf("%s %s: %s\n", #call, path, syscall(SYS_##call, __VA_ARGS__) < 0 ? strerror(errno) : "ok")

static void probe(const char *path) {
  static char out[4096];
  static char *const no_words[] = {"false", NULL};
  TRY(open, path, O_RDONLY);
  TRY(open, path, O_PATH);
  TRY(openat, 7, path, O_WRONLY);
  TRY(openat2, 7, path, &(struct open_how){.flags = O_PATH}, sizeof(struct open_how));
  TRY(stat, path, out);
  TRY(lstat, path, out);
  TRY(newfstatat, 7, path, out, 0);
  TRY(newfstatat, 7, path, out, AT_EMPTY_PATH | AT_SYMLINK_NOFOLLOW);
  TRY(statx, 7, path, 0, STATX_SIZE, out);
  TRY(statfs, path, out);
  TRY(access, path, F_OK);
  TRY(faccessat, 7, path, F_OK);
  TRY(faccessat2, 7, path, F_OK, 0);
  TRY(readlink, path, out, sizeof out);
  TRY(readlinkat, 7, path, out, sizeof out);
  TRY(getxattr, path, "user.a", out, sizeof out);
  TRY(lgetxattr, path, "user.a", out, sizeof out);
  TRY(listxattr, path, out, sizeof out);
  TRY(llistxattr, path, out, sizeof out);
  TRY(setxattr, path, "user.a", "1", 1, 0);
  TRY(lsetxattr, path, "user.a", "1", 1, 0);
  TRY(removexattr, path, "user.a");
  TRY(lremovexattr, path, "user.a");
  TRY(name_to_handle_at, 7, path, &(struct file_handle){0}, out, 0);
  int watcher = inotify_init();
  TRY(inotify_add_watch, watcher, path, IN_ACCESS);
  close(watcher);
  TRY(chmod, path, 0700);
  TRY(fchmodat, 7, path, 0700);
  TRY(chown, path, -1, -1);
  TRY(lchown, path, -1, -1);
  TRY(fchownat, 7, path, -1, -1, 0);
  TRY(utime, path, NULL);
  TRY(utimes, path, NULL);
  TRY(futimesat, 7, path, NULL);
  TRY(utimensat, 7, path, NULL, 0);
  TRY(truncate, path, 0);
  TRY(creat, path, 0600);
  TRY(mkdir, path, 0700);
  TRY(mkdirat, 7, path, 0700);
  TRY(mknod, path, S_IFIFO, 0);
  TRY(mknodat, 7, path, S_IFIFO, 0);
  TRY(symlink, "a", path);
  TRY(symlinkat, "a", 7, path);
  TRY(link, path, "new");
  TRY(link, "mine", path);
  TRY(linkat, 7, path, 7, "new", 0);
  TRY(linkat, 7, "mine", 7, path, 0);
  TRY(rename, path, "new");
  TRY(rename, "mine", path);
  TRY(renameat, 7, path, 7, "new");
  TRY(renameat, 7, "mine", 7, path);
  TRY(renameat2, 7, path, 7, "new", 0);
  TRY(renameat2, 7, "mine", 7, path, RENAME_NOREPLACE);
  TRY(unlink, path);
  TRY(unlinkat, 7, path, 0);
  TRY(rmdir, path);
  TRY(execve, path, no_words, no_words + 1);
  TRY(execveat, 7, path, no_words, no_words + 1, 0);
  TRY(chdir, path);
  TRY(chroot, path);

  struct sockaddr_un address = {.sun_family = AF_UNIX};
  if (strlen(path) >= sizeof address.sun_path) return;
  strcpy(address.sun_path, path);
  int end = socket(AF_UNIX, SOCK_STREAM, 0);
  TRY(connect, end, &address, sizeof address);
  TRY(bind, end, &address, sizeof address);
  close(end);
}

int main(int count, char **words) {
  if (dup2(open(".", O_PATH), 7) != 7) return 1;
  for (int at = 1; at < count; at++) probe(words[at]);
}
