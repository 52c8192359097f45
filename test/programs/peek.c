// peek HOW FILE prints the file's first byte. HOW is r or w for how it's opened, and then m to
// map it.
#include <fcntl.h>
#include <sys/mman.h>
#include <unistd.h>

int main(int count, char **words) {
  char byte, *from = &byte;
  int file = open(words[2], words[1][0] == 'w' ? O_RDWR : O_RDONLY);
  if (words[1][1] == 'm') from = mmap(0, 1, PROT_READ, MAP_SHARED, file, 0);
  else if (read(file, &byte, 1) != 1) return 1;
  return from == MAP_FAILED || write(1, from, 1) != 1;
}
