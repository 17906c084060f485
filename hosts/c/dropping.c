// Runs streams over links that drop packets. Each is judged by the mean of ten runs, since any one
// of them may be unlucky.
#include <stdio.h>
#include "stream.h"

enum { RUNS = 10, POLICED = -1, SHALLOW = -2, UNPLUGGED = -3, WEAK = -4 };

// At this second, each link gets a fault or a percentage of random loss. At 0, it's sound.
typedef struct { int64_t at; int faults[LINKS]; } Change;

typedef struct {
  const char *name;
  Change changes[2];
  int64_t latency;  // In milliseconds.
  bool is_all_essential;
  int64_t end;  // It's judged on the 120 s before this second, or before 180.
  bool ignores_advice;
  double least_whole, least_on_time, least_rate;
} Case;

static const Case cases[] = {
  {"the first link is policed", {{20, {POLICED}}}, 400, .least_whole = 54, .least_rate = 154000},
  {"the same, with every frame essential", {{20, {POLICED}}}, 400, true, .least_whole = 54, .least_rate = 154000},
  {"the third link is policed", {{20, {0, 0, POLICED}}}, 400, .least_whole = 54, .least_rate = 210000},
  {"the third link is slow and shallow", {{0, {0, 0, SHALLOW}}}, 400, .least_whole = 54, .least_rate = 210000},
  {"the first link loses 10%", {{20, {10}}}, 400, .least_whole = 54, .least_rate = 154000},
  {"the first link loses 30%", {{20, {30}}}, 400, .least_whole = 54, .least_rate = 154000},
  {"the policing ends", {{20, {POLICED}}, {200, {0}}}, 400, .end = 380, .least_whole = 57, .least_rate = 290000},
  {"the same, with every frame essential", {{20, {POLICED}}, {200, {0}}}, 400, true, .end = 380, .least_whole = 57,
   .least_rate = 290000},
  {"the first link loses 20%, with time to make up for it", {{20, {20}}}, 1000, .least_whole = 57, .least_rate = 290000},
  {"every link loses 10%, with time to make up for it", {{20, {10, 10, 10}}}, 1000, .least_whole = 57, .least_rate = 290000},
  {"every link loses 10%", {{20, {10, 10, 10}}}, 400, .least_on_time = 95, .least_rate = 150000},
  {"the first link loses 10%, and then the others go", {{20, {10}}, {55, {10, UNPLUGGED, UNPLUGGED}}}, 400,
   .least_on_time = 95, .least_rate = 100000},
  {"the first link loses 10%, with time to make up for it and only a weak link beside it", {{20, {10, WEAK, UNPLUGGED}}}, 1000,
   .least_whole = 57, .least_rate = 200000},
  {"the first link loses 10%, and the encoder stays above what the others can carry", {{20, {10}}}, 400,
   .ignores_advice = true, .least_on_time = 99},
  {"the first link loses 3%, and is kept in full use", {{20, {3}}}, 400, .least_on_time = 99, .least_rate = 290000},
};

static void set_fault(Modem *modem, int fault) {
  modem->loss_percent = fault > 0 ? fault : 0;
  modem->burst = modem->policed_speed = fault == POLICED ? 16000 : 0;
  if (fault == SHALLOW) modem->speed = 40000, modem->most_datagrams = 2;
  if (fault == WEAK) modem->speed = 8000;
  if (fault == UNPLUGGED) modem->speed = 0;
}

typedef struct { double rate, whole, on_time; } Result;

static void add_run(const Case *test, int seed, Result *mean) {
  Stream *stream = stream_open(300000, seed);
  stream->read_interval = 5 * MS;
  stream->latency = test->latency * MS;
  stream->key_weight = 8;
  if (test->ignores_advice) stream->min_rate = stream->rate;
  stream->has_sound = false;
  stream->has_optional_frames = !test->is_all_essential;
  for (int link = 0; link < LINKS; link++) stream->modems[link].jitter = stream->modems[link].loss_percent = 0;

  for (int index = 0; index < 2 && (index == 0 || test->changes[index].at); index++) {
    stream_run(stream, test->changes[index].at * SECOND - stream->now);
    for (int link = 0; link < LINKS; link++) set_fault(&stream->modems[link], test->changes[index].faults[link]);
  }

  stream_run(stream, ((test->end ? test->end : 180) - 120) * SECOND - stream->now);
  stream->key_frames = stream->tallies[bonder_Importance_essential] = (Tally){0, 0};
  stream->bytes_submitted = 0;
  stream_run(stream, 120 * SECOND);
  mean->rate += stream->bytes_submitted / 120.0 / RUNS;
  mean->whole += (double)stream->key_frames.on_time / RUNS;
  mean->on_time += stream_take_score(stream, bonder_Importance_essential) / RUNS;
  stream_close(stream);
}

int main(void) {
  int failures = 0;
  for (const Case *test = cases; test < cases + sizeof cases / sizeof *cases; test++) {
    Result mean = {0, 0, 0};
    for (int seed = 1; seed <= RUNS; seed++) add_run(test, seed, &mean);
    bool holds = mean.whole >= test->least_whole && mean.on_time >= test->least_on_time && mean.rate >= test->least_rate;
    printf("%s%s: a rate of %.0f, %.1f of 60 key frames whole, and %.1f%% of essential packets on time\n",
           holds ? "" : "FAILED: ", test->name, mean.rate, mean.whole, mean.on_time);
    failures += !holds;
  }

  return failures != 0;
}
