// Cuts off drawn streams whose encoders can go all the way down. What's right is found by running the
// same stream with an encoder that can't, since going lower for a while should cost nothing later.
// If only reserves are left, an encoder that has stopped should start again at 8,000, and stay there.
#include <stdio.h>
#include <stdlib.h>
#include "draw.h"
#include "stream.h"

typedef enum { KEEPS_GOING, STOPS, SHOWS_SLIDES, ENCODERS } Encoder;
static const char *const encoder_names[ENCODERS] = {"keeps going", "stops", "shows slides"};

typedef struct { double rate, whole; } Result;

// Returns a stream whose outage has just ended, though its plans may have nothing left.
static Stream *cut_off(int number, Encoder encoder) {
  uint64_t random = number * UINT64_C(0x9e3779b97f4a7c15);
  Stream *stream = stream_open(PICK(150000, 300000, 600000), number);
  stream->min_rate = encoder == KEEPS_GOING ? 12000 : encoder == STOPS ? 0 : 2000;
  stream->slideshow_rate = encoder == SHOWS_SLIDES ? 4000 : 0;
  stream->latency = PICK(300, 400, 600, 1000, 2000) * MS;
  stream->group = PICK(25, 50, 50, 75, 100);
  stream->key_weight = PICK(1, 6, 8, 10, 20);
  stream->has_sound = PICK(false, true);

  int links = PICK(1, 2, 3, 3);
  for (int link = 0; link < LINKS; link++) {
    Modem *modem = &stream->modems[link];
    modem->speed = link < links ? PICK(20, 40, 70, 100, 150, 250, 400) * 1000 : 0;
    modem->delay = PICK(15, 30, 45, 70, 100) * MS;
    modem->jitter = modem->loss_percent = 0;
  }

  stream_run(stream, PICK(0, 5000, 20700, 31300) * MS);
  bool runs_out = PICK(false, true);
  for (int link = 0; link < LINKS; link++) {
    if (runs_out) bonder_Bonder_set_allowance(&stream->bonder, link, 0);
    else stream->modems[link].loss_percent = 100;
  }

  stream_run(stream, PICK(1500, 3100, 10400, 40000) * MS);
  for (int link = 0; link < LINKS; link++) stream->modems[link].loss_percent = 0;
  return stream;
}

// Gives the stream a minute to settle after the outage, and returns how it went from then on.
static Result run_draw(int number, Encoder encoder) {
  Stream *stream = cut_off(number, encoder);
  for (int link = 0; link < LINKS; link++) bonder_Bonder_set_allowance(&stream->bonder, link, 1000000000);
  stream_run(stream, 60 * SECOND);
  stream->key_frames = (Tally){0, 0};
  stream->bytes_submitted = 0;
  stream_run(stream, 120 * SECOND);
  Tally frames = stream->key_frames;
  Result result = {stream->bytes_submitted / 120.0, frames.due ? 100.0 * frames.on_time / frames.due : 0};
  stream_close(stream);
  return result;
}

// Returns whether an encoder that the outage stopped is running on reserves within 15 seconds, and is
// never led above 8,000. The first plan is always plugged in, and the others may have nothing.
static bool restarts_on_reserves(int number) {
  enum { RESERVE = 5000000, RESTART_RATE = 8000 };
  uint64_t random = number * UINT64_C(0xc2b2ae3d27d4eb4f);
  Stream *stream = cut_off(number, STOPS);
  bool has_stopped = stream->rate == 0;
  for (int link = 0; link < LINKS; link++) {
    bonder_Bonder_set_allowance(&stream->bonder, link, link == 0 ? PICK(RESERVE, RESERVE / 2) : PICK(RESERVE, 1000, 0));
  }

  int64_t highest = 0, started_at = INT64_MAX, start = stream->now;
  while (stream->now < start + 60 * SECOND) {
    stream_run(stream, 100 * MS);
    if (stream->rate > highest) highest = stream->rate;
    if (stream->rate > 0 && started_at == INT64_MAX) started_at = stream->now;
  }

  bool is_running = stream->rate > 0;
  stream_close(stream);
  return !has_stopped || (started_at <= start + 15 * SECOND && highest == RESTART_RATE && is_running);
}

// Give it a number to try more draws than the usual 100.
int main(int argc, char **argv) {
  int draws = argc > 1 ? atoi(argv[1]) : 100, failures = 0;
  for (int number = 1; number <= draws; number++) {
    if (!restarts_on_reserves(number)) {
      printf("FAILED: draw %d, with only reserves left: the encoder isn't kept running at up to 8,000\n", number);
      failures++;
    }

    // A stream that loses key frames anyway gives nothing to compare with.
    Result wanted = run_draw(number, KEEPS_GOING);
    if (wanted.whole < 95) continue;

    for (Encoder encoder = STOPS; encoder < ENCODERS; encoder++) {
      Result result = run_draw(number, encoder);
      double share = result.rate / wanted.rate;
      if (result.whole >= 90 && share >= 0.5) continue;
      printf("FAILED: draw %d, with an encoder that %s: %.0f%% of key frames whole, %.0f%% of the rate\n", number,
             encoder_names[encoder], result.whole, 100 * share);
      failures++;
    }
  }

  if (!failures) puts("Every encoder came back from its outage.");
  return failures != 0;
}
