// Checks the advice to the encoder on drawn streams. What's right for each one is found by running
// it at fixed rates, so nothing here depends on how the library decides.
#include <stdio.h>
#include <stdlib.h>
#include <string.h>
#include "draw.h"
#include "stream.h"

// The sound's headers and duplicates cost this many bytes a second, on top of its share of the rate.
enum { LOWEST_RATE = 12000, SOUND_COST = 12000 };

// Each draw is tried in each of these ways. Changing links get new speeds a few times, and then
// stay at the draw's own. A sparse draw has steady links, and key frames 4 to 10 seconds apart, so
// it's given twice as long for everything.
typedef enum { STEADY, JITTERY, CHANGING, SPARSE, KINDS } Kind;
static const char *const kind_names[KINDS] = {"steady", "jittery", "changing", "sparse"};

typedef struct { int number; Kind kind; } Draw;

static int failures;

// The same draw always gives the same stream.
static Stream *open_drawn(Draw draw) {
  uint64_t random = draw.number * UINT64_C(0x9e3779b97f4a7c15);
  Stream *stream = stream_open(PICK(150000, 300000, 600000), draw.number);
  stream->min_rate = LOWEST_RATE;
  stream->rate = PICK(25000, 100000, stream->max_rate);
  stream->latency = PICK(200, 300, 400, 600, 1000, 2000) * MS;
  stream->group = PICK(12, 25, 30, 50, 60, 75, 90, 100);
  stream->key_weight = PICK(1, 6, 10, 20, 30, 40);
  stream->has_sound = PICK(false, true);

  int links = PICK(1, 2, 3, 3);
  for (int link = 0; link < LINKS; link++) {
    Modem *modem = &stream->modems[link];
    modem->speed = link < links ? PICK(40, 70, 100, 150, 250, 400) * 1000 : 0;
    modem->delay = PICK(15, 30, 45, 70, 100, 140) * MS;
    modem->jitter = modem->loss_percent = 0;
  }

  for (int link = 0; link < LINKS && draw.kind == JITTERY; link++) stream->modems[link].jitter = PICK(5, 10, 20, 40) * MS;
  if (draw.kind == SPARSE) {
    stream->group = PICK(110, 125, 150, 180, 200, 225, 240, 250, 250);
    stream->key_weight *= PICK(1, 1, 2);
    stream->has_optional_frames = PICK(true, true, false);
  }

  return stream;
}

static int64_t scaled(Draw draw, int seconds) { return (draw.kind == SPARSE ? 2 : 1) * seconds * SECOND; }

static int64_t total_speed(const Stream *stream) {
  return stream->modems[0].speed + stream->modems[1].speed + stream->modems[2].speed;
}

// Runs a stream while each link's speed jumps between a third and three times its own, and then
// puts the speeds back. Returns the least that they added up to.
static int64_t run_through_changes(Stream *stream, Draw draw) {
  uint64_t random = draw.number * UINT64_C(0xc2b2ae3d27d4eb4f);
  int64_t speeds[LINKS], least = total_speed(stream);
  for (int link = 0; link < LINKS; link++) speeds[link] = stream->modems[link].speed;

  for (int change = 0; change < 4; change++) {
    for (int link = 0; link < LINKS; link++) stream->modems[link].speed = speeds[link] * PICK(33, 50, 80, 100, 150, 300) / 100;
    if (total_speed(stream) < least) least = total_speed(stream);
    stream_run(stream, PICK(1300, 4100, 9700, 20900) * MS);
  }

  for (int link = 0; link < LINKS; link++) stream->modems[link].speed = speeds[link];
  return least;
}

static void check(bool holds, Draw draw, const char *what, double value) {
  if (holds) return;
  printf("FAILED: %s draw %d: %s %g\n", kind_names[draw.kind], draw.number, what, value);
  failures++;
}

static void forget_scores(Stream *stream) {
  memset(stream->tallies, 0, sizeof stream->tallies);
  stream->key_frames = (Tally){0, 0};
}

static bool lost_nothing(const Stream *stream, bonder_Importance from) {
  for (int importance = from; importance < IMPORTANCES; importance++) {
    if (stream->tallies[importance].on_time < stream->tallies[importance].due) return false;
  }

  return true;
}

// Returns whether the stream works if the encoder ignores the advice and stays at this rate. A rate
// that the links can't keep up with doesn't, however long the queue takes to fill.
static bool works_at(Draw draw, int64_t rate) {
  Stream *stream = open_drawn(draw);
  stream->rate = stream->min_rate = stream->max_rate = rate;
  int64_t speed = draw.kind == CHANGING ? run_through_changes(stream, draw) : total_speed(stream);

  // The first frames have to wait for the first probes.
  stream_run(stream, 8 * SECOND);
  bool started_well = lost_nothing(stream, bonder_Importance_optional);
  forget_scores(stream);
  stream_run(stream, scaled(draw, 16));
  bool works = rate <= 0.9 * speed - (stream->has_sound ? SOUND_COST : 0) && lost_nothing(stream, bonder_Importance_essential);

  bool had_time_to_spare = works && started_well && lost_nothing(stream, bonder_Importance_optional) &&
                           stream->longest_trip <= 0.8 * stream->latency;
  check(!had_time_to_spare || stream->lowest_advice >= rate, draw, "was slowed down with time to spare, from", rate);
  stream_close(stream);
  return works;
}

// Returns 0 if even the lowest rate doesn't work.
static int64_t best_fixed_rate(Draw draw, int64_t max_rate) {
  int64_t best = 0;
  for (int64_t rate = LOWEST_RATE; rate <= max_rate && works_at(draw, rate); rate *= 1.15) best = rate;
  return best;
}

static void check_draw(Draw draw) {
  Stream *stream = open_drawn(draw);
  int64_t best = best_fixed_rate(draw, stream->max_rate);

  // Changing links end up as the steady ones, so the advice has to do as well as it does there.
  if (draw.kind == CHANGING) {
    best = best_fixed_rate((Draw){draw.number, STEADY}, stream->max_rate);
    run_through_changes(stream, draw);
  }

  if (best > 0) {
    stream_run(stream, scaled(draw, 60));
    forget_scores(stream);
    int64_t before = stream->bytes_submitted;
    stream_run(stream, scaled(draw, 120));

    double whole = 100.0 * stream->key_frames.on_time / stream->key_frames.due;
    double on_time = stream_take_score(stream, bonder_Importance_essential);
    double share = (double)(stream->bytes_submitted - before) * SECOND / scaled(draw, 120) / best;
    check(whole >= 90, draw, "the percentage of key frames that are whole is", whole);
    check(on_time >= 98, draw, "the percentage of essential packets on time is", on_time);

    // Rule 8 doesn't say how high the rate should settle, but half of the best is the aim.
    check(share >= 0.5, draw, "the average rate over the best fixed one is", share);
  }

  stream_close(stream);
}

// Give it a kind of draw, and a number to try more draws than the usual 100.
int main(int argc, char **argv) {
  Kind kind = STEADY;
  while (kind < KINDS && (argc < 2 || strcmp(argv[1], kind_names[kind]) != 0)) kind++;
  if (kind == KINDS) {
    fputs("usage: advice steady|jittery|changing|sparse [DRAWS]\n", stderr);
    return 2;
  }

  int draws = argc > 2 ? atoi(argv[2]) : 100;
  for (int number = 1; number <= draws; number++) check_draw((Draw){number, kind});

  // These have each found a fault.
  static const Draw kept[] = {{848, STEADY}, {909, STEADY}, {943, STEADY}, {1200, STEADY},
                              {79, CHANGING}, {921, CHANGING}, {1090, CHANGING}, {1681, CHANGING}};
  for (size_t index = 0; index < sizeof kept / sizeof *kept; index++) {
    if (kept[index].kind == kind && kept[index].number > draws) check_draw(kept[index]);
  }

  if (!failures) printf("The advice was good in every %s draw.\n", kind_names[kind]);
  return failures != 0;
}
