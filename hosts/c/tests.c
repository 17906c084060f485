// Runs the library through streams that go wrong in different ways, each with several seeds.
#include <stdio.h>
#include <string.h>
#include "stream.h"

static const char *scenario;
static int seed, failures;

static void expect_between(double low, double value, double high, const char *what, int line) {
  if (low <= value && value <= high) return;
  printf("FAILED: %s, seed %d, line %d: %s is %g, and not from %g to %g\n", scenario, seed, line, what, value, low, high);
  failures++;
}

#define BETWEEN(low, value, high) expect_between(low, value, high, #value, __LINE__)
#define EQUAL(value, wanted) expect_between(wanted, value, wanted, #value, __LINE__)

// The least percentage of sound, essential and optional packets on time, since it was last checked.
#define ON_TIME(sound, essential, optional)                                          \
  do {                                                                               \
    BETWEEN(sound, stream_take_score(stream, bonder_Importance_critical), 100);      \
    BETWEEN(essential, stream_take_score(stream, bonder_Importance_essential), 100); \
    BETWEEN(optional, stream_take_score(stream, bonder_Importance_optional), 100);   \
  } while (0)

static void run(Stream *stream, int seconds) { stream_run(stream, seconds * SECOND); }

static int64_t total_billed(const Stream *stream) {
  return stream->modems[0].billed + stream->modems[1].billed + stream->modems[2].billed;
}

static void more_than_any_one_link(Stream *stream) {
  run(stream, 60);
  ON_TIME(100, 100, 100);
  EQUAL(stream->rate, 300000);

  // Headers alone add 8%.
  BETWEEN(1.08, (double)total_billed(stream) / stream->bytes_submitted, 1.15);
}

static void stall(Stream *stream) {
  run(stream, 8);
  stream->modems[0].speed = 0;
  stream_run(stream, 400 * MS);
  EQUAL(stream_link(stream, 0).health, bonder_Health_stalled);

  int64_t billed = stream->modems[0].billed;
  run(stream, 10);
  BETWEEN(1, stream->modems[0].billed - billed, 3000);
  ON_TIME(100, 99.5, 90);

  stream->modems[0].speed = 250000;
  run(stream, 8);
  EQUAL(stream->rate, 300000);
  ON_TIME(100, 99.5, 95);
}

static void links_take_turns_to_vanish(Stream *stream) {
  stream->rate = stream->max_rate = 150000;
  for (int turn = 0; turn < 12; turn++) {
    stream->modems[turn % LINKS].loss_percent = 100;
    run(stream, 3);
    stream->modems[turn % LINKS].loss_percent = 1;
    run(stream, 1);
  }

  ON_TIME(100, 99.5, 95);
}

static void every_link_goes_down(Stream *stream) {
  run(stream, 5);
  for (int link = 0; link < LINKS; link++) stream->modems[link].speed = 0;
  run(stream, 20);
  EQUAL(stream->rate, stream->min_rate);

  for (int link = 0; link < LINKS; link++) stream->modems[link].speed = 200000;
  run(stream, 3);
  memset(stream->tallies, 0, sizeof stream->tallies);  // Nothing could arrive during the outage.
  run(stream, 20);
  ON_TIME(100, 99.5, 99.5);
  EQUAL(stream->rate, 300000);
}

static void encoder_stops_when_told_to(Stream *stream) {
  stream->min_rate = 0;
  run(stream, 5);
  for (int link = 0; link < LINKS; link++) stream->modems[link].speed = 0;
  run(stream, 3);
  EQUAL(stream->rate, 0);

  for (int link = 0; link < LINKS; link++) stream->modems[link].speed = 200000;
  run(stream, 30);
  EQUAL(stream->rate, 300000);
}

static void slow_down(Stream *stream) {
  for (int link = 0; link < LINKS; link++) stream->modems[link].speed = 70000;
}

static void crowd(Stream *stream) {
  run(stream, 5);
  slow_down(stream);
  run(stream, 2);
  BETWEEN(50000, stream->rate, 210000);

  int64_t before = stream->bytes_submitted;
  run(stream, 60);
  BETWEEN(150000, (stream->bytes_submitted - before) / 60.0, 210000);
  ON_TIME(100, 99.5, 95);
}

static void encoder_ignores_the_advice(Stream *stream) {
  stream->min_rate = stream->rate;
  run(stream, 5);
  slow_down(stream);
  run(stream, 60);
  ON_TIME(100, 99, 10);
  for (int link = 0; link < LINKS; link++) {
    BETWEEN(60000, stream_link(stream, link).speed, 85000);
    BETWEEN(0, stream->modems[link].queued_bytes, 70000 / 4);
  }
}

static void shallow_buffers(Stream *stream) {
  for (int link = 0; link < LINKS; link++) stream->modems[link].buffer = 4000;
  run(stream, 5);
  slow_down(stream);
  run(stream, 60);
  ON_TIME(99.9, 98, 85);
  BETWEEN(1, (double)total_billed(stream) / stream->bytes_submitted, 1.4);
  BETWEEN(120000, stream->bytes_submitted / 65.0, 210000);
}

static void heavy_loss_and_jitter(Stream *stream) {
  stream->rate = stream->max_rate = 150000;
  for (int link = 0; link < LINKS; link++) {
    stream->modems[link].loss_percent = 10;
    stream->modems[link].jitter = 100 * MS;
  }

  run(stream, 60);
  ON_TIME(99.5, 98, 95);
  BETWEEN(120000, stream->bytes_submitted / 60.0, 151000);
}

static void path_gets_longer(Stream *stream) {
  stream->latency = 2 * SECOND;
  run(stream, 5);
  for (int link = 0; link < LINKS; link++) stream->modems[link].delay += 300 * MS;
  run(stream, 60);
  ON_TIME(99, 98, 95);
  EQUAL(stream->rate, 300000);
}

static void one_link_too_far_for_the_deadline(Stream *stream) {
  stream->modems[0].delay = 1200 * MS;
  run(stream, 60);
  ON_TIME(100, 99.5, 95);
  BETWEEN(1, stream->modems[0].billed, 10000);
}

static void plan_nearly_used_up(Stream *stream) {
  bonder_Bonder_set_allowance(&stream->bonder, 0, 6000000);
  run(stream, 120);
  ON_TIME(100, 99.5, 95);
  BETWEEN(4500000, stream_link(stream, 0).allowance, 5000000);

  // It's still there when it's needed.
  stream->modems[1].speed = stream->modems[2].speed = 0;
  run(stream, 10);
  ON_TIME(99, 95, 0);
}

static void plans_run_out(Stream *stream) {
  for (int link = 0; link < LINKS; link++) bonder_Bonder_set_allowance(&stream->bonder, link, 500000);
  run(stream, 60);
  for (int link = 0; link < LINKS; link++) {
    BETWEEN(500000 - 96, stream->modems[link].billed, 500000);
    EQUAL(stream_link(stream, link).allowance, 500000 - stream->modems[link].billed);
  }
}

static void nothing_to_send(Stream *stream) {
  stream->rate = 0;
  for (int link = 0; link < LINKS; link++) stream->modems[link].loss_percent = 0;
  run(stream, 60);
  EQUAL(total_billed(stream), LINKS * 60 * (16 + OVERHEAD));
  stream->modems[2].speed = 0;
  run(stream, 2);
  EQUAL(stream_link(stream, 2).health, bonder_Health_stalled);
}

// This is far beyond three cheap plans, and keeps thousands of packets in flight.
static void a_hundred_megabits(Stream *stream) {
  stream->max_rate = 12500000;
  for (int link = 0; link < LINKS; link++) {
    stream->modems[link].speed = 6000000;
    stream->modems[link].buffer = 3000000;
  }

  while (stream->rate < stream->max_rate && stream->now < 40 * SECOND) run(stream, 1);
  run(stream, 2);
  EQUAL(stream->rate, 12500000);
  ON_TIME(100, 99.5, 99);
}

// A live interview has a short deadline and large key frames. Its links are steady.
static void start_interview(Stream *stream) {
  stream->latency = 400 * MS;
  stream->key_weight = 20;
  stream->has_sound = false;
  for (int link = 0; link < LINKS; link++) stream->modems[link].loss_percent = stream->modems[link].jitter = 0;
}

typedef struct { int64_t whole_key_frames, average_rate, lowest_rate; } Viewing;

// Runs a stream to the second of these times, and returns how it went from the first.
static Viewing watch(Stream *stream, int from, int to) {
  stream_run(stream, from * SECOND - stream->now);
  stream->key_frames = (Tally){0, 0};
  int64_t before = stream->bytes_submitted, lowest_rate = stream->rate;
  while (stream->now < to * SECOND) {
    stream_run(stream, 5 * MS);
    if (stream->rate < lowest_rate) lowest_rate = stream->rate;
  }

  return (Viewing){stream->key_frames.on_time, (stream->bytes_submitted - before) / (to - from), lowest_rate};
}

// Runs an interview to its end at 120 s, and returns how it went from this second on.
static Viewing watch_from(Stream *stream, int second) {
  Viewing viewing = watch(stream, second, 120);
  EQUAL(stream->useless_advice, 0);
  return viewing;
}

static void key_frames_too_large_for_the_deadline(Stream *stream) {
  start_interview(stream);
  Viewing viewing = watch_from(stream, 20);
  BETWEEN(45, viewing.whole_key_frames, 50);
  BETWEEN(130000, viewing.average_rate, 300000);
}

static void key_frames_four_seconds_apart(Stream *stream) {
  start_interview(stream);
  stream->group = 100;
  stream->rate = 100000;
  Viewing viewing = watch_from(stream, 20);
  BETWEEN(22, viewing.whole_key_frames, 25);
  BETWEEN(110000, viewing.average_rate, 300000);
}

static void expect_to_settle_with_a_long_gap(Stream *stream, int64_t least_rate) {
  stream->read_interval = 5 * MS;
  stream->group = 250;

  // The first seed starts at the full rate, and the others lower.
  stream->rate -= (seed - 1) * 30000;
  Viewing viewing = watch(stream, 120, 360);
  BETWEEN(22, viewing.whole_key_frames, 24);
  BETWEEN(least_rate, viewing.average_rate, 300000);
}

static void key_frames_ten_seconds_apart(Stream *stream) {
  start_interview(stream);
  expect_to_settle_with_a_long_gap(stream, 100000);
}

static void huge_key_frames_ten_seconds_apart(Stream *stream) {
  start_interview(stream);
  stream->key_weight = 60;
  stream->latency = 1 * SECOND;
  expect_to_settle_with_a_long_gap(stream, 110000);
}

static void interview_starts_slowly(Stream *stream) {
  stream->rate = 100000;
  key_frames_too_large_for_the_deadline(stream);
}

static void interview_on_one_link(Stream *stream) {
  start_interview(stream);
  for (int link = 1; link < LINKS; link++) bonder_Bonder_set_allowance(&stream->bonder, link, 0);
  stream->modems[0].speed = 200000;
  stream->modems[0].delay = 40 * MS;
  stream->latency = 300 * MS;
  stream->rate = stream->max_rate = 120000;
  Viewing viewing = watch_from(stream, 20);
  BETWEEN(45, viewing.whole_key_frames, 50);
  BETWEEN(40000, viewing.average_rate, 120000);
}

static void key_frames_grow(Stream *stream) {
  start_interview(stream);
  stream->key_weight = 6;
  run(stream, 60);
  stream->key_weight = 20;
  Viewing viewing = watch_from(stream, 80);
  BETWEEN(18, viewing.whole_key_frames, 20);
}

static void key_frames_shrink(Stream *stream) {
  start_interview(stream);
  run(stream, 60);
  stream->key_weight = 6;
  Viewing viewing = watch_from(stream, 90);
  EQUAL(viewing.whole_key_frames, 15);
  EQUAL(viewing.lowest_rate, 300000);
}

static void large_key_frames_with_a_long_deadline(Stream *stream) {
  start_interview(stream);
  stream->latency = 1 * SECOND;
  Viewing viewing = watch_from(stream, 20);
  EQUAL(viewing.whole_key_frames, 50);
  EQUAL(viewing.lowest_rate, 300000);
}

static void small_key_frames_with_a_short_deadline(Stream *stream) {
  start_interview(stream);
  stream->key_weight = 6;
  Viewing viewing = watch_from(stream, 20);
  EQUAL(viewing.whole_key_frames, 50);
  EQUAL(viewing.lowest_rate, 300000);
}

static void interview_ignores_the_advice(Stream *stream) {
  start_interview(stream);
  stream->min_rate = stream->rate;
  watch_from(stream, 0);
  BETWEEN(130000, stream->lowest_advice, 210000);
}

static void interview_gets_a_longer_deadline(Stream *stream) {
  start_interview(stream);
  run(stream, 60);
  stream->latency = 1 * SECOND;
  Viewing viewing = watch_from(stream, 80);
  EQUAL(viewing.whole_key_frames, 20);
  EQUAL(viewing.lowest_rate, 300000);
}

static void interview_after_a_crowd(Stream *stream) {
  start_interview(stream);
  stream_run(stream, 20 * SECOND + seed * 200 * MS);
  slow_down(stream);
  run(stream, 30);
  stream->modems[0].speed = 250000, stream->modems[1].speed = 150000, stream->modems[2].speed = 100000;
  stream_run(stream, 80 * SECOND - stream->now);
  stream->useless_advice = 0;
  Viewing viewing = watch_from(stream, 80);
  BETWEEN(18, viewing.whole_key_frames, 20);
  BETWEEN(130000, viewing.average_rate, 300000);
}

// These cost key frames too, but aren't a reason to stay at a lower rate.
static void short_stalls_with_a_short_deadline(Stream *stream) {
  start_interview(stream);
  stream->key_weight = 6;
  stream_run(stream, 10 * SECOND + seed * 200 * MS);
  for (int stall = 0; stall < 6; stall++) {
    stream->modems[0].speed = 0;
    stream_run(stream, 500 * MS);
    stream->modems[0].speed = 250000;
    stream_run(stream, 4500 * MS);
  }

  run(stream, 1);
  EQUAL(stream->rate, 300000);
}

static void random_loss_with_a_short_deadline(Stream *stream) {
  start_interview(stream);
  stream->key_weight = 6;
  for (int link = 0; link < LINKS; link++) stream->modems[link].loss_percent = 5;
  run(stream, 60);
  BETWEEN(280000, stream->bytes_submitted / 60.0, 301000);
}

static void no_rate_could_meet_the_deadline(Stream *stream) {
  start_interview(stream);
  stream->key_weight = 1;
  stream->latency = 20 * MS;
  stream->rate = 100000;
  run(stream, 30);
  EQUAL(stream->rate, 100000);
}

// The first key frame swamps the link, which leaves its jitter looking too high for the deadline.
static void far_link_after_an_overload(Stream *stream) {
  start_interview(stream);
  for (int link = 1; link < LINKS; link++) bonder_Bonder_set_allowance(&stream->bonder, link, 0);
  stream->modems[0].speed = 40000;
  stream->modems[0].delay = 140 * MS;
  stream->latency = 200 * MS;
  stream->has_sound = true;
  stream->group = 12;
  stream->key_weight = 10;
  stream->rate = 100000;
  stream->min_rate = 12000;
  Viewing viewing = watch_from(stream, 60);
  BETWEEN(113, viewing.whole_key_frames, 125);
}

static void set_speeds(Stream *stream, int64_t first, int64_t second, int64_t third) {
  stream->modems[0].speed = first, stream->modems[1].speed = second, stream->modems[2].speed = third;
}

// Runs an interview until its plans are throttled to these speeds. That's at 20 s with the first
// seed, and later in the group of frames with the others.
static void throttle(Stream *stream, int64_t latency, int64_t first, int64_t second, int64_t third) {
  start_interview(stream);
  stream->key_weight = 8;
  stream->latency = latency;
  stream_run(stream, 20 * SECOND + (seed - 1) * 200 * MS);
  set_speeds(stream, first, second, third);
}

static void expect_to_settle(Stream *stream, int64_t least_rate) {
  Viewing viewing = watch(stream, 60, 180);
  BETWEEN(57, viewing.whole_key_frames, 60);
  BETWEEN(least_rate, viewing.average_rate, 300000);
}

static void third_plan_is_throttled(Stream *stream) {
  throttle(stream, 400 * MS, 250000, 150000, 16000);
  expect_to_settle(stream, 270000);
}

static void third_plan_is_throttled_with_no_optional_frames(Stream *stream) {
  stream->has_optional_frames = false;
  third_plan_is_throttled(stream);
}

static void third_plan_starts_throttled(Stream *stream) {
  start_interview(stream);
  stream->key_weight = 8;
  stream->latency = 500 * MS;
  stream->modems[2].speed = 8000;
  expect_to_settle(stream, 270000);
}

static void throttled_plan_with_large_key_frames(Stream *stream) {
  start_interview(stream);
  stream->key_weight = 30;
  stream->latency = 300 * MS;
  set_speeds(stream, 200000, 90000, 16000);
  stream->modems[0].delay = 35 * MS, stream->modems[1].delay = 50 * MS, stream->modems[2].delay = 40 * MS;
  expect_to_settle(stream, 50000);
}

static void best_plan_is_throttled(Stream *stream) {
  throttle(stream, 400 * MS, 8000, 150000, 100000);
  expect_to_settle(stream, 165000);
}

static void best_plan_recovers(Stream *stream) {
  throttle(stream, 400 * MS, 8000, 150000, 100000);
  stream_run(stream, 300 * SECOND - stream->now);
  stream->modems[0].speed = 250000;
  Viewing viewing = watch(stream, 330, 390);
  BETWEEN(29, viewing.whole_key_frames, 30);
  BETWEEN(290000, viewing.average_rate, 300000);
}

static void best_plan_recovers_with_no_optional_frames(Stream *stream) {
  stream->has_optional_frames = false;
  best_plan_recovers(stream);
}

static void every_plan_is_throttled(Stream *stream) {
  throttle(stream, 1 * SECOND, 16000, 16000, 16000);
  expect_to_settle(stream, 35000);
}

static void every_plan_recovers(Stream *stream) {
  throttle(stream, 400 * MS, 4000, 4000, 4000);
  stream_run(stream, 120 * SECOND - stream->now);
  set_speeds(stream, 250000, 150000, 100000);
  Viewing viewing = watch(stream, 150, 240);
  BETWEEN(43, viewing.whole_key_frames, 45);
  BETWEEN(290000, viewing.average_rate, 300000);
}

// dropping.c has the same with a short deadline.
static void best_plan_drops_its_excess(Stream *stream) {
  throttle(stream, 1 * SECOND, 250000, 150000, 100000);
  stream->modems[0].burst = stream->modems[0].policed_speed = 16000;
  expect_to_settle(stream, 165000);
}

static void nearly_used_up_plan_is_throttled(Stream *stream) {
  bonder_Bonder_set_allowance(&stream->bonder, 0, 5000000);
  best_plan_is_throttled(stream);
}

// It can't pay for the large probes that would show it has recovered. Once the second link is gone,
// the third can carry the stream's average, but not its key frames.
static void nearly_used_up_plan_recovers(Stream *stream) {
  stream->rate = stream->min_rate = stream->max_rate = 80000;
  throttle(stream, 400 * MS, 2000, 150000, 100000);
  stream->key_weight = 20;
  run(stream, 20);
  bonder_Bonder_set_allowance(&stream->bonder, 0, 5000000);
  run(stream, 20);
  set_speeds(stream, 250000, 0, 100000);
  EQUAL(watch(stream, 80, 120).whole_key_frames, 20);
}

static void guess_every_speed(Stream *stream, int64_t usual_speed, int64_t latency) {
  stream_guess_speeds(stream, (int64_t[]){usual_speed, usual_speed, usual_speed});
  start_interview(stream);
  stream->key_weight = 8;
  stream->latency = latency;
}

// At this speed, no full packet would arrive in time.
static void speeds_are_guessed_far_too_low(Stream *stream) {
  guess_every_speed(stream, 5000, 200 * MS);
  expect_to_settle(stream, 140000);
}

// This is 24 Mbit/s, as a carrier might advertise.
static void speeds_are_guessed_far_too_high(Stream *stream) {
  guess_every_speed(stream, 3000000, 400 * MS);
  expect_to_settle(stream, 270000);
}

// It can't pay for large probes. Its reserve is large enough for the essential packets.
static void nearly_used_up_plan_is_guessed_far_too_low(Stream *stream) {
  guess_every_speed(stream, 5000, 200 * MS);
  stream->rate = stream->max_rate = 25000;
  for (int link = 0; link < LINKS; link++) bonder_Bonder_set_allowance(&stream->bonder, link, link == 0 ? 5000000 : 0);
  EQUAL(watch(stream, 30, 60).whole_key_frames, 15);
}

// The deadline is one round trip, and at its usual speed the link couldn't deliver a key frame.
static void far_link_is_faster_than_its_guess(Stream *stream) {
  start_interview(stream);
  set_speeds(stream, 400000, 0, 0);
  stream->modems[0].delay = 100 * MS;
  stream->latency = 200 * MS;
  stream->key_weight = 30;
  expect_to_settle(stream, 24000);
}

static void set_losses(Stream *stream, int percent) {
  for (int link = 0; link < LINKS; link++) stream->modems[link].loss_percent = percent;
}

static void outage_with_only_reserves_left(Stream *stream) {
  start_interview(stream);
  stream->read_interval = 5 * MS;
  stream->key_weight = 8;
  stream->latency = 1 * SECOND;
  stream->rate = stream->max_rate = 40000;
  stream->min_rate = 0;
  for (int link = 0; link < LINKS; link++) bonder_Bonder_set_allowance(&stream->bonder, link, 5000000);
  stream_run(stream, 20 * SECOND + (seed - 1) * 200 * MS);
  set_losses(stream, 100);
  run(stream, 3);
  set_losses(stream, 0);

  Viewing viewing = watch(stream, 40, 90);
  EQUAL(viewing.whole_key_frames, 25);
  EQUAL(viewing.lowest_rate, 8000);
  EQUAL(stream->rate, 8000);
  EQUAL(stream->tallies[bonder_Importance_optional].on_time, 0);
}

static void bad_numbers_are_refused(Stream *stream) {
  bonder_IntOrProblem number = bonder_Bonder_submit(&stream->bonder, 0, bonder_Importance_essential, SECOND, 0);
  EQUAL(number.kind, bonder_IntOrProblem_failed);
  EQUAL(number.failed, bonder_Problem_bad_size);
  EQUAL(bonder_Bonder_set_allowance(&stream->bonder, 0, -1).failed, bonder_Problem_negative_allowance);
  bonder_Bonder_acknowledge(&stream->bonder, INT64_MIN, INT64_MAX, 0);
  bonder_Bonder_acknowledge(&stream->bonder, 0, INT64_MAX, 0);
  run(stream, 5);
  ON_TIME(100, 100, 100);
}

// Returns the packet's number, or -1 minus the problem if it's refused.
static int64_t submit_by(bonder_Bonder *bonder, int64_t bytes, int64_t deadline, int64_t now) {
  bonder_IntOrProblem number = bonder_Bonder_submit(bonder, bytes, bonder_Importance_essential, deadline, now);
  return number.kind == bonder_IntOrProblem_ok ? number.ok : -1 - number.failed;
}

// These are written as numbers, since a problem has to keep its number.
enum { BAD_SIZE = -1 - 4, BAD_DEADLINE = -1 - 5 };
#define FARTHEST (INT64_C(1) << 59)

static void distant_deadlines_are_refused(Stream *stream) {
  bonder_Bonder *bonder = &stream->bonder;
  for (int link = 1; link < LINKS; link++) bonder_Bonder_set_allowance(bonder, link, 0);
  EQUAL(bonder_Bonder_next(bonder, 0).kind, bonder_Action_probe);
  bonder_Bonder_acknowledge(bonder, 0, 0, 60 * MS);

  EQUAL(submit_by(bonder, 1200, INT64_MAX, 900 * MS), BAD_DEADLINE);
  EQUAL(submit_by(bonder, 1200, INT64_MIN, 900 * MS), BAD_DEADLINE);
  EQUAL(submit_by(bonder, 1200, FARTHEST + 1, 900 * MS), BAD_DEADLINE);
  EQUAL(submit_by(bonder, 1200, -FARTHEST - 1, 900 * MS), BAD_DEADLINE);
  EQUAL(submit_by(bonder, 0, INT64_MAX, 900 * MS), BAD_SIZE);

  // The second would be too late if a refusal had moved the clock.
  EQUAL(submit_by(bonder, 1200, FARTHEST, 60 * MS), 0);
  EQUAL(submit_by(bonder, 1200, 500 * MS, 60 * MS), 1);
  for (int packet = 1; packet >= 0; packet--) {
    bonder_Action action = bonder_Bonder_next(bonder, 60 * MS);
    EQUAL(action.kind, bonder_Action_send);
    EQUAL(action.send.packet, packet);
  }
}

#define SCENARIO(name) {#name, name}

// Give it a word to run only the scenarios that have that in their names.
int main(int argc, char **argv) {
  static const struct { const char *name; void (*run)(Stream *); } scenarios[] = {
    SCENARIO(more_than_any_one_link), SCENARIO(stall), SCENARIO(links_take_turns_to_vanish),
    SCENARIO(every_link_goes_down), SCENARIO(crowd), SCENARIO(encoder_ignores_the_advice),
    SCENARIO(shallow_buffers), SCENARIO(heavy_loss_and_jitter), SCENARIO(path_gets_longer),
    SCENARIO(one_link_too_far_for_the_deadline), SCENARIO(plan_nearly_used_up), SCENARIO(plans_run_out),
    SCENARIO(nothing_to_send), SCENARIO(a_hundred_megabits), SCENARIO(bad_numbers_are_refused),
    SCENARIO(key_frames_too_large_for_the_deadline), SCENARIO(key_frames_four_seconds_apart),
    SCENARIO(interview_starts_slowly), SCENARIO(interview_on_one_link), SCENARIO(key_frames_grow),
    SCENARIO(key_frames_shrink), SCENARIO(large_key_frames_with_a_long_deadline),
    SCENARIO(small_key_frames_with_a_short_deadline), SCENARIO(interview_ignores_the_advice),
    SCENARIO(interview_gets_a_longer_deadline), SCENARIO(interview_after_a_crowd),
    SCENARIO(short_stalls_with_a_short_deadline), SCENARIO(random_loss_with_a_short_deadline),
    SCENARIO(no_rate_could_meet_the_deadline), SCENARIO(far_link_after_an_overload),
    SCENARIO(third_plan_is_throttled), SCENARIO(third_plan_is_throttled_with_no_optional_frames),
    SCENARIO(third_plan_starts_throttled), SCENARIO(throttled_plan_with_large_key_frames),
    SCENARIO(best_plan_is_throttled), SCENARIO(best_plan_recovers),
    SCENARIO(best_plan_recovers_with_no_optional_frames), SCENARIO(every_plan_is_throttled),
    SCENARIO(every_plan_recovers), SCENARIO(nearly_used_up_plan_is_throttled),
    SCENARIO(nearly_used_up_plan_recovers), SCENARIO(encoder_stops_when_told_to),
    SCENARIO(speeds_are_guessed_far_too_low), SCENARIO(nearly_used_up_plan_is_guessed_far_too_low),
    SCENARIO(far_link_is_faster_than_its_guess), SCENARIO(speeds_are_guessed_far_too_high),
    SCENARIO(best_plan_drops_its_excess), SCENARIO(distant_deadlines_are_refused),
    SCENARIO(outage_with_only_reserves_left), SCENARIO(key_frames_ten_seconds_apart),
    SCENARIO(huge_key_frames_ten_seconds_apart),
  };

  for (size_t index = 0; index < sizeof scenarios / sizeof *scenarios; index++) {
    scenario = scenarios[index].name;
    if (argc > 1 && !strstr(scenario, argv[1])) continue;
    for (seed = 1; seed <= 10; seed++) {
      Stream *stream = stream_open(300000, seed);
      scenarios[index].run(stream);
      stream_close(stream);
    }
  }

  if (!failures) puts("Every scenario passed.");
  return failures != 0;
}
