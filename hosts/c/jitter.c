// Puts jitter on the weak links of drawn streams. What's right is found by running the same stream
// with a longer, steady delay in its place, so nothing here depends on how the library sees jitter.
#include <stdio.h>
#include <stdlib.h>
#include "draw.h"
#include "stream.h"

typedef enum { EVEN, LONG_TAIL, KINDS } Kind;
static const char *const kind_names[KINDS] = {"even", "long-tailed"};

// Jitter may cost key frames, so this percentage of draws may fall short. None may be spoiled.
static const int percent_allowed[KINDS] = {10, 25};

typedef struct { double rate, whole, on_time; } Result;

// Gives the stream a minute to settle, and returns how it went from then on.
static Result run_draw(int number, Kind kind, bool has_jitter) {
  uint64_t random = number * UINT64_C(0x9e3779b97f4a7c15);
  Stream *stream = stream_open(300000, number);
  stream->read_interval = 5 * MS;
  stream->min_rate = 12000;
  stream->latency = PICK(500, 600, 800, 1000, 2000) * MS;
  stream->group = PICK(25, 50, 50, 75);
  stream->key_weight = PICK(1, 6, 8, 10, 20);
  stream->has_sound = PICK(false, true);
  stream->has_optional_frames = PICK(true, true, false);

  int links = PICK(1, 2, 2, 3, 3, 3);
  for (int link = 0; link < LINKS; link++) {
    Modem *modem = &stream->modems[link];
    modem->speed = link < links ? PICK(15, 20, 30, 40, 50, 60, 70) * 1000 : 0;
    modem->delay = PICK(15, 30, 45, 70, 100) * MS;
    modem->loss_percent = 0;
    modem->has_long_tail = kind == LONG_TAIL;
    modem->jitter = (kind == EVEN ? PICK(40, 60, 100, 150) : PICK(20, 40, 60, 100)) * MS;
    if (has_jitter) continue;

    // All but 2% of a long tail is within four times its mean.
    modem->delay += kind == EVEN ? modem->jitter : modem->jitter * 2;
    modem->jitter = 0;
  }

  stream_run(stream, 60 * SECOND);
  stream->key_frames = stream->tallies[bonder_Importance_essential] = (Tally){0, 0};
  stream->bytes_submitted = 0;
  stream_run(stream, 120 * SECOND);
  Result result = {stream->bytes_submitted / 120.0, 100.0 * stream->key_frames.on_time / stream->key_frames.due,
                   stream_take_score(stream, bonder_Importance_essential)};
  stream_close(stream);
  return result;
}

static bool check_draws(Kind kind, int draws) {
  int judged = 0, short_of_aim = 0, spoiled = 0;
  for (int number = 1; number <= draws; number++) {
    // A stream that loses key frames anyway gives nothing to compare with.
    Result wanted = run_draw(number, kind, false);
    if (wanted.whole < 95) continue;

    Result result = run_draw(number, kind, true);
    double share = result.rate / wanted.rate;
    judged++;
    short_of_aim += result.whole < 90 || share < 0.7;
    if (result.whole >= 70 && result.on_time >= 90 && share >= 0.5) continue;
    printf("FAILED: draw %d, with %s jitter: %.0f%% of key frames whole, %.0f%% of essential packets on time, %.0f%% of the rate\n",
           number, kind_names[kind], result.whole, result.on_time, 100 * share);
    spoiled++;
  }

  bool are_few_short = 100 * short_of_aim <= percent_allowed[kind] * judged;
  printf("%sWith %s jitter, %d of %d draws fell short.\n", are_few_short ? "" : "FAILED: ", kind_names[kind], short_of_aim, judged);
  return are_few_short && !spoiled;
}

// Give it a number to try more draws than the usual 100.
int main(int argc, char **argv) {
  int draws = argc > 1 ? atoi(argv[1]) : 100, failures = 0;
  for (Kind kind = EVEN; kind < KINDS; kind++) failures += !check_draws(kind, draws);
  return failures != 0;
}
