// Guesses the usual speeds of a drawn stream's links wrongly. What's right is found by running the
// same stream with the true speeds, since a first guess shouldn't matter a minute later.
#include <stdio.h>
#include <stdlib.h>
#include "draw.h"
#include "stream.h"

typedef enum { RIGHT, TOO_LOW, TOO_HIGH, GUESSES } Guess;
static const char *const guess_names[GUESSES] = {"right", "too low", "too high"};

static const int64_t high_guesses[] = {500000, 1000000, 3000000, 10000000, 100000000, 12500000000};

typedef struct { double rate, whole; } Result;

// Gives the stream a minute to settle, and returns how it went from then on.
static Result run_draw(int number, Guess guess) {
  uint64_t random = number * UINT64_C(0x9e3779b97f4a7c15);
  Stream *stream = stream_open(PICK(150000, 300000, 600000), number);
  stream->min_rate = 12000;
  stream->latency = PICK(200, 300, 400, 600, 1000) * MS;
  stream->group = PICK(25, 50, 50, 75, 100);
  stream->key_weight = PICK(1, 6, 8, 10, 20);
  stream->has_sound = PICK(false, true);

  int links = PICK(1, 2, 3, 3);
  int64_t usual_speeds[LINKS];
  for (int link = 0; link < LINKS; link++) {
    Modem *modem = &stream->modems[link];
    int64_t speed = PICK(40, 70, 100, 150, 250, 400) * 1000;
    int64_t low = PICK(1, 1, 2, 4, 8, 16, 32) * 1000;
    int64_t guesses[GUESSES] = {speed, low, high_guesses[(number + link) % 6]};
    usual_speeds[link] = guesses[guess];
    modem->speed = link < links ? speed : 0;
    modem->delay = PICK(15, 30, 45, 70, 100) * MS;
    modem->jitter = modem->loss_percent = 0;
  }

  stream_guess_speeds(stream, usual_speeds);
  stream_run(stream, 60 * SECOND);
  stream->key_frames = (Tally){0, 0};
  stream->bytes_submitted = 0;
  stream_run(stream, 120 * SECOND);
  Result result = {stream->bytes_submitted / 120.0, 100.0 * stream->key_frames.on_time / stream->key_frames.due};
  stream_close(stream);
  return result;
}

// Give it a number to try more draws than the usual 100.
int main(int argc, char **argv) {
  int draws = argc > 1 ? atoi(argv[1]) : 100, failures = 0;
  for (int number = 1; number <= draws; number++) {
    // A stream that loses key frames anyway gives nothing to compare with.
    Result wanted = run_draw(number, RIGHT);
    if (wanted.whole < 95) continue;

    for (Guess guess = TOO_LOW; guess < GUESSES; guess++) {
      Result result = run_draw(number, guess);
      double share = result.rate / wanted.rate;
      if (result.whole >= 90 && share >= 0.5) continue;
      printf("FAILED: draw %d, with guesses that are %s: %.0f%% of key frames whole, %.0f%% of the rate\n", number,
             guess_names[guess], result.whole, 100 * share);
      failures++;
    }
  }

  if (!failures) puts("No draw was spoiled by a wrong guess.");
  return failures != 0;
}
