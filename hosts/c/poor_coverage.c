// Runs streams over links with a lot of jitter. Each is judged by the mean of ten runs, since any
// one of them may be unlucky.
#include <stdio.h>
#include "stream.h"

enum { RUNS = 10 };

// Times are in milliseconds here. A link with no speed is unplugged.
typedef struct { int64_t at, link, speed; } Change;

typedef struct {
  const char *name;
  int64_t speeds[LINKS], delays[LINKS], jitter;
  bool has_long_tail;
  int64_t latency;
  Change changes[2];
  int64_t warm_up;  // It's judged on the 120 s after this.
  double least_rate;
  double most_stalls;  // At 0, they aren't judged.
} Case;

static const Case cases[] = {
  {"two weak links", {50000, 40000}, {40, 60}, 100, .latency = 500, .warm_up = 60000, .least_rate = 63000},
  {"two weak links with a long deadline", {50000, 40000}, {40, 60}, 100, .latency = 1000, .warm_up = 60000,
   .least_rate = 70000, .most_stalls = 10},
  {"three far links", {40000, 30000, 15000}, {120, 200, 300}, 120, .has_long_tail = true, .latency = 2000,
   .warm_up = 60000, .least_rate = 47000},
  {"three weak links", {60000, 40000, 30000}, {30, 45, 70}, 150, .latency = 1000, .warm_up = 60000, .least_rate = 90000},
  {"three weak links with a long tail", {60000, 40000, 30000}, {30, 45, 70}, 60, .has_long_tail = true, .latency = 1000,
   .warm_up = 60000, .least_rate = 92000},
  {"one strong link and two weak ones", {250000, 40000, 30000}, {30, 45, 70}, 60, .latency = 500, .warm_up = 60000,
   .least_rate = 240000},
  {"the third plan is throttled", {250000, 150000, 100000}, {30, 45, 70}, 40, .latency = 400,
   .changes = {{20000, 2, 16000}}, .warm_up = 60000, .least_rate = 270000},
  {"the best plan recovers", {250000, 150000, 100000}, {30, 45, 70}, 40, .latency = 1000,
   .changes = {{20000, 0, 8000}, {120000, 0, 250000}}, .warm_up = 150000, .least_rate = 290000},
};

typedef struct { double rate, whole, stalls; } Result;

static void add_run(const Case *test, int seed, Result *mean) {
  Stream *stream = stream_open(300000, seed);
  stream->read_interval = 5 * MS;
  stream->latency = test->latency * MS;
  stream->key_weight = 8;
  stream->has_sound = false;
  for (int link = 0; link < LINKS; link++) {
    Modem *modem = &stream->modems[link];
    modem->speed = test->speeds[link];
    modem->delay = test->delays[link] * MS;
    modem->jitter = test->jitter * MS;
    modem->has_long_tail = test->has_long_tail;
    modem->loss_percent = 0;
  }

  for (int index = 0; index < 2 && test->changes[index].at; index++) {
    Change change = test->changes[index];
    stream_run(stream, change.at * MS - stream->now);
    stream->modems[change.link].speed = change.speed;
  }

  stream_run(stream, test->warm_up * MS - stream->now);
  stream->key_frames = (Tally){0, 0};
  stream->bytes_submitted = stream->stalls = 0;
  stream_run(stream, 120 * SECOND);
  mean->rate += stream->bytes_submitted / 120.0 / RUNS;
  mean->whole += (double)stream->key_frames.on_time / RUNS;
  mean->stalls += (double)stream->stalls / RUNS;
  stream_close(stream);
}

int main(void) {
  int failures = 0;
  for (const Case *test = cases; test < cases + sizeof cases / sizeof *cases; test++) {
    Result mean = {0, 0, 0};
    for (int seed = 1; seed <= RUNS; seed++) add_run(test, seed, &mean);
    bool holds = mean.whole >= 57 && mean.rate >= test->least_rate && (!test->most_stalls || mean.stalls <= test->most_stalls);
    printf("%s%s: a rate of %.0f, %.1f of 60 key frames whole, and %.1f stalls\n", holds ? "" : "FAILED: ", test->name,
           mean.rate, mean.whole, mean.stalls);
    failures += !holds;
  }

  return failures != 0;
}
