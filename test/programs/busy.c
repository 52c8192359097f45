// busy PATH stops and resumes a child, looks for PATH from two threads while signals arrive, and
// waits at a named pipe. It prints how each of those went.
#include <errno.h>
#include <fcntl.h>
#include <pthread.h>
#include <signal.h>
#include <stdio.h>
#include <sys/prctl.h>
#include <sys/stat.h>
#include <sys/time.h>
#include <sys/wait.h>
#include <unistd.h>

static void tick(int signal) {}

static void *look(void *path) {
  long found = 0;
  for (int count = 0; count < 20000; count++) {
    found += (access("/", F_OK) == 0) + (access(path, F_OK) == 0);
  }

  return (void *)found;
}

int main(int count, char **words) {
  printf("no child: %d\n", wait(NULL) < 0 && errno == ECHILD);
  int status, child = fork();
  if (!child) _exit(raise(SIGSTOP));
  waitpid(child, &status, WUNTRACED);
  usleep(50000);
  printf("stays stopped: %d\n", WIFSTOPPED(status) && !waitpid(child, NULL, WNOHANG));
  printf("goes on: %d\n", !kill(child, SIGCONT) && wait(&status) == child && !status);

  prctl(PR_SET_DUMPABLE, 0, 0, 0, 0);
  sigaction(SIGALRM, &(struct sigaction){.sa_handler = tick}, NULL);
  setitimer(ITIMER_REAL, &(struct itimerval){{0, 1000}, {0, 1000}}, NULL);
  pthread_t other;
  void *found;
  pthread_create(&other, NULL, look, words[1]);
  printf("%ld ", (long)look(words[1]));
  pthread_join(other, &found);
  printf("%ld\n", (long)found);
  printf("interrupted: %d\n",
         !mkfifo("pipe", 0600) && open("pipe", O_RDONLY) < 0 && errno == EINTR);
}
