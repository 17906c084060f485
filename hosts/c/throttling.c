// Throttles one link of a drawn stream. What's right is found by running the same stream without
// that link, or with the link never throttled, so nothing here depends on how the library decides.
#include <stdio.h>
#include <stdlib.h>
#include "draw.h"
#include "stream.h"

typedef enum { UNPLUGGED, THROTTLED, RECOVERED, UNTOUCHED } Fate;

typedef struct { double rate, whole; } Result;

static int failures;

// Gives the stream a minute to settle after its link is throttled, or 30 seconds after that has
// recovered, and returns how it went from then on. `is_recovery` says which of the two is judged.
static Result run_draw(int number, Fate fate, bool is_recovery) {
  uint64_t random = number * UINT64_C(0x9e3779b97f4a7c15);
  Stream *stream = stream_open(PICK(150000, 300000, 300000, 600000), number);
  stream->latency = PICK(200, 300, 400, 500, 600, 1000, 2000) * MS;
  stream->group = PICK(25, 50, 50, 75, 100);
  stream->key_weight = PICK(1, 6, 8, 10, 20, 30);
  stream->has_sound = PICK(false, true);
  stream->has_optional_frames = PICK(true, false);

  int links = PICK(2, 3, 3);
  for (int link = 0; link < LINKS; link++) {
    Modem *modem = &stream->modems[link];
    modem->speed = link < links ? PICK(70, 100, 150, 250, 400) * 1000 : 0;
    modem->delay = PICK(15, 30, 45, 70, 100) * MS;
    modem->jitter = modem->loss_percent = 0;
  }

  Modem *victim = &stream->modems[PICK(0, 1, 2, 3, 4, 5) % links];
  int64_t full_speed = victim->speed, slow_speed = PICK(1, 2, 4, 6, 8, 12, 16, 24, 32, 40) * 1000;
  if (fate == UNPLUGGED) victim->speed = 0;
  stream_run(stream, PICK(0, 0, 20000, 20700, 31300) * MS);

  if (fate == THROTTLED || fate == RECOVERED) victim->speed = slow_speed;
  stream_run(stream, is_recovery ? PICK(10000, 41100, 100500, 200000) * MS : 60 * SECOND);
  if (fate == RECOVERED) victim->speed = full_speed;
  if (is_recovery) stream_run(stream, 30 * SECOND);

  stream->key_frames = (Tally){0, 0};
  int64_t before = stream->bytes_submitted;
  stream_run(stream, 120 * SECOND);
  Result result = {(stream->bytes_submitted - before) / 120.0, 100.0 * stream->key_frames.on_time / stream->key_frames.due};
  stream_close(stream);
  return result;
}

static void check(bool holds, int number, const char *link, const char *what, double value) {
  if (holds) return;
  printf("FAILED: draw %d, with a %s link: %s %g\n", number, link, what, value);
  failures++;
}

// A stream that loses key frames anyway gives nothing to compare with.
static void compare(int number, const char *link, Result result, Result wanted) {
  if (wanted.whole < 95) return;
  check(result.whole >= 90, number, link, "the percentage of key frames that are whole is", result.whole);
  check(result.rate >= 0.7 * wanted.rate, number, link, "the share of the rate that's kept is", result.rate / wanted.rate);
}

// Give it a number to try more draws than the usual 100.
int main(int argc, char **argv) {
  int draws = argc > 1 ? atoi(argv[1]) : 100;
  for (int number = 1; number <= draws; number++) {
    compare(number, "throttled", run_draw(number, THROTTLED, false), run_draw(number, UNPLUGGED, false));
    compare(number, "recovered", run_draw(number, RECOVERED, true), run_draw(number, UNTOUCHED, true));
  }

  if (!failures) puts("No draw was spoiled by a throttled link.");
  return failures != 0;
}
