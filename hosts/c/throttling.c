// Throttles one link of a drawn stream. What's right is found by running the same stream without
// that link, or with the link never throttled, so nothing here depends on how the library decides.
#include <stdio.h>
#include <stdlib.h>
#include <string.h>
#include "draw.h"
#include "stream.h"

typedef enum { UNPLUGGED, THROTTLED, RECOVERED, UNTOUCHED } Fate;

// A slow link queues what it's given. The others drop it: beyond a burst, beyond a few datagrams, or
// at random.
typedef enum { SLOW, POLICED, SHALLOW, LOSSY, FAULTS } Fault;
static const char *const fault_names[FAULTS] = {"slow", "policed", "shallow", "lossy"};

typedef struct { double rate, whole; } Result;

static int failures;

static void throttle(Modem *modem, int number, Fault fault, int64_t slow_speed) {
  uint64_t random = number * UINT64_C(0xc2b2ae3d27d4eb4f);
  if (fault == SLOW || fault == SHALLOW) modem->speed = slow_speed;
  if (fault == SHALLOW) modem->most_datagrams = PICK(1, 2, 2, 3, 4);
  if (fault == POLICED) modem->policed_speed = slow_speed, modem->burst = PICK(4, 8, 16, 16, 32, 64) * 1000;
  if (fault == LOSSY) modem->loss_percent = PICK(10, 10, 15, 20, 30, 50, 80);
}

static void recover(Modem *modem, int64_t full_speed) {
  modem->speed = full_speed;
  modem->burst = modem->most_datagrams = modem->loss_percent = 0;
}

// Gives the stream a minute to settle after its link is throttled, and returns how it went from then
// on. If `is_recovery`, that's from 30 seconds after a slow link has recovered, or 60 for another.
static Result run_draw(int number, Fault fault, Fate fate, bool is_recovery) {
  uint64_t random = number * UINT64_C(0x9e3779b97f4a7c15);
  Stream *stream = stream_open(PICK(150000, 300000, 300000, 600000), number);
  stream->latency = PICK(200, 300, 400, 500, 600, 1000, 2000) * MS;
  stream->group = PICK(25, 50, 50, 75, 100);
  stream->key_weight = PICK(1, 6, 8, 10, 20, 30);
  stream->has_sound = PICK(false, true);
  stream->has_optional_frames = PICK(true, false);

  int links = PICK(2, 3, 3);
  for (int link = 0; link < LINKS; link++) {
    Modem *modem = &stream->modems[link];
    modem->speed = link < links ? PICK(70, 100, 150, 250, 400) * 1000 : 0;
    modem->delay = PICK(15, 30, 45, 70, 100) * MS;
    modem->jitter = modem->loss_percent = 0;
  }

  Modem *victim = &stream->modems[PICK(0, 1, 2, 3, 4, 5) % links];
  int64_t full_speed = victim->speed, slow_speed = PICK(1, 2, 4, 6, 8, 12, 16, 24, 32, 40) * 1000;
  if (fate == UNPLUGGED) victim->speed = 0;
  stream_run(stream, PICK(0, 0, 20000, 20700, 31300) * MS);

  if (fate == THROTTLED || fate == RECOVERED) throttle(victim, number, fault, slow_speed);
  stream_run(stream, is_recovery ? PICK(10000, 41100, 100500, 200000) * MS : 60 * SECOND);
  if (fate == RECOVERED) recover(victim, full_speed);
  if (is_recovery) stream_run(stream, (fault == SLOW ? 30 : 60) * SECOND);

  stream->key_frames = (Tally){0, 0};
  int64_t before = stream->bytes_submitted;
  stream_run(stream, 120 * SECOND);
  Result result = {(stream->bytes_submitted - before) / 120.0, 100.0 * stream->key_frames.on_time / stream->key_frames.due};
  stream_close(stream);
  return result;
}

static void check(bool holds, int number, Fault fault, const char *when, const char *what, double value) {
  if (holds) return;
  printf("FAILED: draw %d, %s its link is %s: %s %g\n", number, when, fault_names[fault], what, value);
  failures++;
}

// These of the usual draws fall short, and are held to what they reach.
static const struct { int number; Fault fault; const char *when; double whole, share; } shortfalls[] = {
  // With key frames four seconds apart, trials cost more than a tenth of them.
  {53, POLICED, "while", 86, 0.7}, {23, SHALLOW, "while", 76, 0.7},
  // The link drops only 2%, which is too little to be rested.
  {68, SHALLOW, "while", 64, 0.7},
  // The encoder overshoots the sound links, with misses that are too far apart to set a limit.
  {78, SHALLOW, "while", 85, 0.7},
  // The link is back in use, but two misses after that set a limit that's lower than it need be.
  {14, SHALLOW, "after", 90, 0.57}, {14, LOSSY, "after", 90, 0.57}, {25, LOSSY, "after", 90, 0.65},
};

// A stream that loses key frames anyway gives nothing to compare with.
static void compare(int number, Fault fault, const char *when, Result result, Result wanted) {
  if (wanted.whole < 95) return;
  double whole = 90, share = 0.7;
  for (size_t index = 0; index < sizeof shortfalls / sizeof *shortfalls; index++) {
    if (shortfalls[index].number != number || shortfalls[index].fault != fault || strcmp(shortfalls[index].when, when) != 0) continue;
    whole = shortfalls[index].whole, share = shortfalls[index].share;
  }

  check(result.whole >= whole, number, fault, when, "the percentage of key frames that are whole is", result.whole);
  check(result.rate >= share * wanted.rate, number, fault, when, "the share of the rate that's kept is", result.rate / wanted.rate);
}

// Give it a fault, and a number to try more draws than the usual 100.
int main(int argc, char **argv) {
  Fault fault = SLOW;
  while (fault < FAULTS && (argc < 2 || strcmp(argv[1], fault_names[fault]) != 0)) fault++;
  if (fault == FAULTS) {
    fputs("usage: throttling slow|policed|shallow|lossy [DRAWS]\n", stderr);
    return 2;
  }

  int draws = argc > 2 ? atoi(argv[2]) : 100;
  for (int number = 1; number <= draws; number++) {
    compare(number, fault, "while", run_draw(number, fault, THROTTLED, false), run_draw(number, fault, UNPLUGGED, false));
    compare(number, fault, "after", run_draw(number, fault, RECOVERED, true), run_draw(number, fault, UNTOUCHED, true));
  }

  if (!failures) printf("No draw was spoiled by a %s link.\n", fault_names[fault]);
  return failures != 0;
}
