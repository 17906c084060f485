// Gives drawn streams an end, and plans that may not last until then. What's right is found by running
// the same stream at fixed rates or with no end, so nothing here depends on how the library paces it.
#include <stdio.h>
#include <stdlib.h>
#include "draw.h"
#include "stream.h"

#define UNLIMITED (INT64_MAX / 2)

typedef struct {
  bool has_end;
  int64_t fixed_rate;    // At 0, the encoder follows the advice.
  int64_t spare[LINKS];  // At 0, a plan's spare data is drawn.
  bool is_topped_up;     // Every plan gets all that it could need, two minutes before the end.
} Setup;

typedef struct {
  int links;
  int64_t end, min_rate, max_rate;
  double rate, last_minute_rate, whole, optional;
  bool is_on_air;
  int64_t billed[LINKS], total_billed, from_reserves;
  int64_t before_advice;  // What the encoder put out before it could be given any.
} Result;

static int failures;

static Result run_draw(int number, Setup setup) {
  uint64_t random = number * UINT64_C(0x9e3779b97f4a7c15);
  Stream *stream = stream_open(PICK(150000, 300000, 300000, 600000), number);
  stream->min_rate = PICK(12000, 25000, 25000, 50000);
  stream->latency = PICK(400, 600, 1000, 1000, 2000) * MS;
  stream->group = PICK(25, 50, 50, 75, 100, 200);
  stream->key_weight = PICK(1, 6, 8, 10, 20);
  stream->has_optional_frames = PICK(true, true, false);
  stream->has_sound = PICK(false, false, true);
  stream->extra_sound = PICK(0, 0, 160, 320) * !stream->has_sound;
  Result result = {.min_rate = stream->min_rate, .max_rate = stream->max_rate};
  result.end = PICK(60, 120, 300) * SECOND;
  result.links = PICK(1, 2, 3, 3);
  if (setup.fixed_rate) stream->rate = stream->min_rate = stream->max_rate = setup.fixed_rate;

  // A link that's unplugged has a plan too, which can't be spent.
  bonder_Plan plans[LINKS];
  for (int link = 0; link < LINKS; link++) {
    Modem *modem = &stream->modems[link];
    modem->speed = link < result.links ? PICK(40, 70, 100, 150, 250, 400) * 1000 : 0;
    modem->delay = PICK(15, 30, 45, 70, 100) * MS;
    modem->jitter = modem->loss_percent = 0;
    int64_t spare = PICK(2, 10, 20, 50, 50, 100, 200, 2000) * 1000 * (result.end / SECOND);
    int64_t reserve = PICK(0, 100000, 2000000);
    if (setup.spare[link]) spare = setup.spare[link];
    plans[link] = (bonder_Plan){.allowance = reserve + spare, .reserve = reserve, .overhead = OVERHEAD, .usual_speed = 125000};
  }

  stream_use_plans(stream, plans);
  if (setup.has_end) stream_set_end(stream, result.end);
  for (; stream->now < result.end; stream_run(stream, 40 * MS)) {
    if (stream->now <= 520 * MS) result.before_advice = stream->bytes_submitted;
    result.rate += (double)stream->rate * 40 * MS / result.end;
    if (result.end - stream->now <= 60 * SECOND) result.last_minute_rate += stream->rate / 1500.0;
    if (!setup.is_topped_up || result.end - stream->now != 120 * SECOND) continue;
    for (int link = 0; link < LINKS; link++) bonder_Bonder_set_allowance(&stream->bonder, link, UNLIMITED);
  }

  stream->rate = stream->min_rate = stream->max_rate = stream->extra_sound = 0;
  stream_run(stream, stream->latency + 5 * MS);
  result.whole = 100.0 * stream->key_frames.on_time / stream->key_frames.due;
  result.optional = stream_take_score(stream, bonder_Importance_optional);
  result.is_on_air = stream->was_last_key_whole;
  for (int link = 0; link < result.links; link++) {
    int64_t spare_left = stream_link(stream, link).allowance - plans[link].reserve;
    result.total_billed += result.billed[link] = stream->modems[link].billed;
    if (spare_left < 0) result.from_reserves -= spare_left;
  }

  stream_close(stream);
  return result;
}

static bool is_good(Result result) {
  return result.is_on_air && result.whole >= 95 && result.optional >= 95 && result.from_reserves < result.total_billed / 100;
}

static void check(bool holds, int number, const char *what, double value) {
  if (!holds) printf("FAILED: draw %d: %s %g\n", number, what, value);
  failures += !holds;
}

static void check_drawn_plans(int number) {
  Result paced = run_draw(number, (Setup){.has_end = true});
  int64_t low = paced.min_rate, high = paced.max_rate;
  if (!is_good(run_draw(number, (Setup){.has_end = true, .fixed_rate = low}))) return;

  // This finds the best fixed rate, to within a thirtieth of the encoder's range.
  for (int step = 0; step < 5; step++) {
    int64_t middle = (low + high) / 2;
    if (is_good(run_draw(number, (Setup){.has_end = true, .fixed_rate = middle}))) low = middle;
    else high = middle;
  }

  check(paced.is_on_air, number, "its last key frame is lost, after a mean rate of", paced.rate);
  check(paced.rate >= 0.7 * low, number, "its share of the best fixed rate is", paced.rate / low);
  check(paced.whole >= 90, number, "the percentage of key frames that are whole is", paced.whole);
  check(paced.optional >= 90, number, "the percentage of optional packets on time is", paced.optional);
}

// The plans have just 5% more than the lowest rate needs, after what came before any advice.
static void check_least_data(int number, Result unlimited) {
  Setup setup = {.fixed_rate = unlimited.min_rate, .spare = {UNLIMITED, UNLIMITED, UNLIMITED}};
  int64_t needed = run_draw(number, setup).total_billed + unlimited.before_advice;
  for (int link = 0; link < LINKS; link++) setup.spare[link] = needed * 1.05 / unlimited.links;
  setup.has_end = true;
  if (!is_good(run_draw(number, setup))) return;

  setup.fixed_rate = 0;
  Result paced = run_draw(number, setup);
  check(paced.is_on_air, number, "with little data, its last key frame is lost, after a mean rate of", paced.rate);
}

// Each plan has a quarter more than it would spend with no end.
static void check_enough_data(int number, Result unlimited) {
  Setup setup = {.has_end = true};
  for (int link = 0; link < unlimited.links; link++) setup.spare[link] = unlimited.billed[link] * 1.25;
  double share = run_draw(number, setup).rate / unlimited.rate;
  check(share >= 0.9, number, "with enough data, the share of the rate that's kept is", share);

  setup = (Setup){.has_end = true, .spare = {UNLIMITED, UNLIMITED, UNLIMITED}};
  share = run_draw(number, setup).rate / unlimited.rate;
  check(share == 1, number, "with plenty of data, the share of the rate that's kept is", share);
}

static void check_top_up(int number, Result unlimited) {
  if (unlimited.end <= 120 * SECOND) return;
  double share = run_draw(number, (Setup){.has_end = true, .is_topped_up = true}).last_minute_rate / unlimited.last_minute_rate;
  check(share >= 0.7, number, "a minute after a top-up, the share of the rate that's reached is", share);
}

// Give it a number to try more draws than the usual 50.
int main(int argc, char **argv) {
  int draws = argc > 1 ? atoi(argv[1]) : 50;
  for (int number = 1; number <= draws; number++) {
    // A stream that loses key frames whatever data it has gives nothing to compare with.
    Result unlimited = run_draw(number, (Setup){.spare = {UNLIMITED, UNLIMITED, UNLIMITED}});
    if (!is_good(unlimited)) continue;
    check_drawn_plans(number);
    check_least_data(number, unlimited);
    check_enough_data(number, unlimited);
    check_top_up(number, unlimited);
  }

  if (!failures) puts("Every stream lasted until its end.");
  return failures != 0;
}
