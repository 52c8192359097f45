// old-call PATH exits with 0 if a 32-bit system call finds PATH. It has to be built with -no-pie,
// so that `path` has a 32-bit address.
#include <limits.h>
#include <stdio.h>

#define ACCESS_CALL 33

static char path[PATH_MAX];

int main(int count, char **words) {
  int result;
  snprintf(path, sizeof path, "%s", words[1]);
  __asm__ volatile("int $0x80" : "=a"(result) : "a"(ACCESS_CALL), "b"(path), "c"(0) : "memory");
  return result != 0;
}
