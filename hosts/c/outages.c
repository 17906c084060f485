// Cuts off drawn streams whose encoders can go all the way down. What's right is found by running the
// same stream with an encoder that can't, since going lower for a while should cost nothing later.
#include <stdio.h>
#include <stdlib.h>
#include "draw.h"
#include "stream.h"

typedef enum { KEEPS_GOING, STOPS, SHOWS_SLIDES, ENCODERS } Encoder;
static const char *const encoder_names[ENCODERS] = {"keeps going", "stops", "shows slides"};

typedef struct { double rate, whole; } Result;

// Gives the stream a minute to settle after the outage, and returns how it went from then on.
static Result run_draw(int number, Encoder encoder) {
  uint64_t random = number * UINT64_C(0x9e3779b97f4a7c15);
  Stream *stream = stream_open(PICK(150000, 300000, 600000), number);
  stream->min_rate = encoder == KEEPS_GOING ? 12000 : encoder == STOPS ? 0 : 2000;
  stream->slideshow_rate = encoder == SHOWS_SLIDES ? 4000 : 0;
  stream->latency = PICK(300, 400, 600, 1000, 2000) * MS;
  stream->group = PICK(25, 50, 50, 75, 100);
  stream->key_weight = PICK(1, 6, 8, 10, 20);
  stream->has_sound = PICK(false, true);

  int links = PICK(1, 2, 3, 3);
  for (int link = 0; link < LINKS; link++) {
    Modem *modem = &stream->modems[link];
    modem->speed = link < links ? PICK(20, 40, 70, 100, 150, 250, 400) * 1000 : 0;
    modem->delay = PICK(15, 30, 45, 70, 100) * MS;
    modem->jitter = modem->loss_percent = 0;
  }

  stream_run(stream, PICK(0, 5000, 20700, 31300) * MS);
  bool runs_out = PICK(false, true);
  for (int link = 0; link < LINKS; link++) {
    if (runs_out) bonder_Bonder_set_allowance(&stream->bonder, link, 0);
    else stream->modems[link].loss_percent = 100;
  }

  stream_run(stream, PICK(1500, 3100, 10400, 40000) * MS);
  for (int link = 0; link < LINKS; link++) {
    bonder_Bonder_set_allowance(&stream->bonder, link, 1000000000);
    stream->modems[link].loss_percent = 0;
  }

  stream_run(stream, 60 * SECOND);
  stream->key_frames = (Tally){0, 0};
  stream->bytes_submitted = 0;
  stream_run(stream, 120 * SECOND);
  Tally frames = stream->key_frames;
  Result result = {stream->bytes_submitted / 120.0, frames.due ? 100.0 * frames.on_time / frames.due : 0};
  stream_close(stream);
  return result;
}

// Give it a number to try more draws than the usual 100.
int main(int argc, char **argv) {
  int draws = argc > 1 ? atoi(argv[1]) : 100, failures = 0;
  for (int number = 1; number <= draws; number++) {
    // A stream that loses key frames anyway gives nothing to compare with.
    Result wanted = run_draw(number, KEEPS_GOING);
    if (wanted.whole < 95) continue;

    for (Encoder encoder = STOPS; encoder < ENCODERS; encoder++) {
      Result result = run_draw(number, encoder);
      double share = result.rate / wanted.rate;
      if (result.whole >= 90 && share >= 0.5) continue;
      printf("FAILED: draw %d, with an encoder that %s: %.0f%% of key frames whole, %.0f%% of the rate\n", number,
             encoder_names[encoder], result.whole, 100 * share);
      failures++;
    }
  }

  if (!failures) puts("Every encoder came back from its outage.");
  return failures != 0;
}
