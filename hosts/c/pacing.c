// Runs ten-minute streams whose plans have to last until the end.
#include <stdio.h>
#include "stream.h"

enum { MB = 1000000, RESERVE = 2 * MB, LONGEST = 900 };

static int failures;
static const char *name;

// The encoder's mean rate in each second of the stream.
static double rates[LONGEST];

#define CHECK(holds) check(holds, #holds)

static void check(bool holds, const char *text) {
  if (!holds) printf("FAILED: %s: %s\n", name, text);
  failures += !holds;
}

// Each plan has this many MB of spare data, and the end is at 600 s.
static Stream *start(const char *case_name, double first, double second, double third, int seed) {
  name = case_name;
  Stream *stream = stream_open(300000, seed);
  stream->read_interval = 5 * MS;
  stream->key_weight = 8;
  stream->has_sound = false;

  double spare[LINKS] = {first, second, third};
  bonder_Plan plans[LINKS];
  for (int link = 0; link < LINKS; link++) {
    plans[link] = (bonder_Plan){.allowance = RESERVE + spare[link] * MB, .reserve = RESERVE, .overhead = OVERHEAD, .usual_speed = 125000};
    stream->modems[link].jitter = stream->modems[link].loss_percent = 0;
  }

  stream_use_plans(stream, plans);
  stream_set_end(stream, 600 * SECOND);
  return stream;
}

static Stream *start_usual(const char *case_name) { return start(case_name, 30, 30, 30, 1); }

static void run_until(Stream *stream, int end) {
  for (int second = stream->now / SECOND; second < end; second++) {
    int64_t total = 0;
    for (int frame = 0; frame < 25; frame++) {
      total += stream->rate;
      stream_run(stream, 40 * MS);
    }

    rates[second] = total / 25.0;
  }
}

// Stops the encoder at this second, and waits for its last packets.
static void finish(Stream *stream, int end) {
  run_until(stream, end);
  stream->rate = stream->min_rate = stream->max_rate = stream->extra_sound = 0;
  stream_run(stream, stream->latency + 5 * MS);
}

static double mean_rate(int from, int to) {
  double total = 0;
  for (int second = from; second < to; second++) total += rates[second];
  return total / (to - from);
}

static double lowest_minute(int from, int to) {
  double lowest = mean_rate(from, from + 60);
  for (int second = from; second < to; second += 60) {
    if (mean_rate(second, second + 60) < lowest) lowest = mean_rate(second, second + 60);
  }

  return lowest;
}

static bool stays_between(int from, int to, double low, double high) {
  for (int second = from; second < to; second++) {
    if (rates[second] < low || rates[second] > high) return false;
  }

  return true;
}

static bool lasts(Stream *stream) {
  return stream->key_frames.due - stream->key_frames.on_time <= 3 && stream->was_last_key_whole &&
         stream_take_score(stream, bonder_Importance_optional) >= 95;
}

static bool has_spare_data(const Stream *stream, int link) { return stream_link(stream, link).allowance > RESERVE; }

static void report(Stream *stream) {
  printf("%s: %d of %d key frames whole, at", name, (int)stream->key_frames.on_time, (int)stream->key_frames.due);
  for (int second = 0; second + 60 <= stream->now / SECOND; second += 60) printf(" %.0f", mean_rate(second, second + 60) / 1000);
  puts(" kB/s");
  stream_close(stream);
}

static void equal_plans(void) {
  Stream *stream = start_usual("equal plans");
  run_until(stream, 540);
  for (int link = 0; link < LINKS; link++) CHECK(has_spare_data(stream, link));
  finish(stream, 600);
  CHECK(lasts(stream) && lowest_minute(0, 600) >= 115000);

  // 150,000 a second pays for about 138,000 of picture.
  CHECK(stays_between(5, 60, 115000, 138000) && stays_between(60, 540, 115000, 155000));
  report(stream);

  stream = start_usual("equal plans, with sound");
  stream->extra_sound = 160;
  finish(stream, 600);
  CHECK(lasts(stream) && lowest_minute(0, 600) >= 95000 && stays_between(5, 60, 95000, 116000));
  CHECK(stream->duplicated >= 0.85 * 600 * 50 && stream_take_score(stream, bonder_Importance_critical) >= 99);
  report(stream);

  stream = start("plenty of data", 1000, 1000, 1000, 1);
  finish(stream, 600);
  CHECK(lasts(stream) && stays_between(0, 600, 300000, 300000));
  report(stream);
}

static void unequal_plans(void) {
  Stream *stream = start("a large plan on the weak link", 30, 30, 1000, 1);
  finish(stream, 600);
  CHECK(lasts(stream) && lowest_minute(0, 600) >= 140000);
  report(stream);

  stream = start("a small plan on the strong link", 12, 1000, 1000, 1);
  run_until(stream, 540);
  CHECK(has_spare_data(stream, 0));
  finish(stream, 600);
  CHECK(lasts(stream) && lowest_minute(0, 600) >= 185000);
  report(stream);
}

static void deaf_encoder(void) {
  Stream *stream = start_usual("an encoder that ignores the advice");
  stream->rate = stream->min_rate = stream->max_rate = 220000;
  finish(stream, 600);
  CHECK(stream->key_frames.on_time >= 297 && stream_take_score(stream, bonder_Importance_essential) >= 99);
  CHECK(stream_take_score(stream, bonder_Importance_optional) >= 10);
  report(stream);
}

static void failing_link(void) {
  Stream *stream = start_usual("a link that fails");
  run_until(stream, 120);
  stream->modems[2].loss_percent = 100;
  finish(stream, 600);
  CHECK(lasts(stream) && lowest_minute(0, 600) >= 70000 && stays_between(125, 180, 70000, 93000));
  report(stream);

  enum { RUNS = 10 };
  double whole = 0, lowest = 0;
  for (int seed = 1; seed <= RUNS; seed++) {
    stream = start("a link that loses 30%", 30, 30, 30, seed);
    stream->latency = 400 * MS;
    run_until(stream, 120);
    stream->modems[2].loss_percent = 30;
    finish(stream, 600);
    whole += (double)stream->key_frames.on_time / RUNS;
    lowest += lowest_minute(0, 600) / RUNS;
    report(stream);
  }

  CHECK(whole >= 270 && lowest >= 65000);
}

static void changes(void) {
  Stream *stream = start_usual("a later end");
  run_until(stream, 300);
  stream_set_end(stream, 900 * SECOND);
  finish(stream, 900);
  CHECK(lasts(stream) && lowest_minute(0, 900) >= 55000 && stays_between(305, 360, 55000, 72000));
  report(stream);

  stream = start_usual("an earlier end");
  run_until(stream, 120);
  stream_set_end(stream, 420 * SECOND);
  finish(stream, 420);
  CHECK(lasts(stream) && lowest_minute(180, 420) >= 200000);
  report(stream);

  stream = start_usual("a top-up");
  run_until(stream, 300);
  bonder_Bonder_set_allowance(&stream->bonder, 0, stream_link(stream, 0).allowance + 200 * MB);
  finish(stream, 600);
  CHECK(lasts(stream) && lowest_minute(360, 600) >= 250000);
  report(stream);

  stream = start_usual("no end after all");
  run_until(stream, 120);
  stream_set_end(stream, 0);
  for (int second = 121; second <= 180; second++) {
    for (int link = 0; link < LINKS; link++) CHECK(stream_link(stream, link).held_back == 0);
    run_until(stream, second);
  }

  CHECK(rates[179] == 300000);
  report(stream);
}

static void passing_trouble(void) {
  for (int link = 0; link < LINKS; link++) {
    Stream *stream = start_usual("a stall of two seconds, and then an outage");
    int64_t speed = stream->modems[link].speed;
    run_until(stream, 60);
    stream->modems[link].speed = 0;
    run_until(stream, 62);
    stream->modems[link].speed = speed;
    run_until(stream, 120);
    CHECK(stays_between(5, 120, rates[5], rates[5] + 1));

    stream->modems[link].loss_percent = 100;
    run_until(stream, 240);
    stream->modems[link].loss_percent = 0;
    finish(stream, 600);
    CHECK(lasts(stream) && stays_between(125, 240, 80000, 95000) && stays_between(300, 540, 135000, 170000));
    report(stream);
  }

  Stream *stream = start_usual("a link that rests, and then recovers");
  stream->latency = 400 * MS;
  run_until(stream, 120);
  stream->modems[0].loss_percent = 30;
  run_until(stream, 240);
  stream->modems[0].loss_percent = 0;
  finish(stream, 600);
  CHECK(stream->was_last_key_whole && mean_rate(135, 240) <= 100000 && stays_between(300, 540, 135000, 170000));
  report(stream);
}

static void other_costs(void) {
  // The sound and its duplicates cost 68,000 a second, which leaves about 75,000 for the picture.
  Stream *stream = start_usual("loud sound");
  stream->extra_sound = 600;
  finish(stream, 600);
  CHECK(lasts(stream) && stays_between(5, 60, 65000, 75000));
  report(stream);

  // Resends leave about 122,000. The rate dips in the first minute, until every link is resting.
  stream = start_usual("every link loses 12%");
  for (int link = 0; link < LINKS; link++) stream->modems[link].loss_percent = 12;
  finish(stream, 600);
  CHECK(stream->key_frames.on_time >= 290 && lowest_minute(60, 600) >= 105000 && mean_rate(5, 300) <= 122000);
  report(stream);

  stream = start_usual("only just enough data");
  stream->rate = stream->max_rate = 136000;
  finish(stream, 600);
  CHECK(lasts(stream) && stays_between(0, 600, 136000, 136000));
  report(stream);
}

static void too_little_data(void) {
  Stream *stream = start("too little data", 1.5, 1.5, 1.5, 1);
  stream->rate = stream->max_rate = 40000;
  stream->min_rate = 0;
  finish(stream, 600);
  CHECK(stays_between(10, 590, 8000, 8000) && stream->key_frames.on_time >= 297);
  report(stream);
}

int main(void) {
  equal_plans();
  unequal_plans();
  deaf_encoder();
  failing_link();
  changes();
  passing_trouble();
  other_costs();
  too_little_data();
  return failures != 0;
}
