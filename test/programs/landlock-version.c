// Prints the version of the kernel's Landlock, or -1 if it has none.
#include <stdio.h>
#include <sys/syscall.h>
#include <unistd.h>

int main(void) { printf("%ld\n", syscall(SYS_landlock_create_ruleset, NULL, 0, 1)); }
