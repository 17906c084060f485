// Runs streams over modems that refuse datagrams, which stream.c reports as unsent.
#include <stdio.h>
#include "stream.h"

enum { ALLOWANCE = 1000000000 };

static int failures;

#define CHECK(holds) check(holds, __func__, #holds)

static void check(bool holds, const char *name, const char *text) {
  if (!holds) printf("FAILED: %s: %s\n", name, text);
  failures += !holds;
}

// Every frame is essential and has 250 ms to arrive, over links with no loss or jitter.
static Stream *start(int64_t allowance, int seed) {
  Stream *stream = stream_open(300000, seed);
  stream->read_interval = 5 * MS;
  stream->latency = 250 * MS;
  stream->key_weight = 8;
  stream->has_sound = stream->has_optional_frames = false;
  for (int link = 0; link < LINKS; link++) stream->modems[link].jitter = stream->modems[link].loss_percent = 0;

  bonder_Plan plan = {.allowance = allowance, .reserve = 0, .overhead = OVERHEAD, .usual_speed = 125000};
  stream_use_plans(stream, (bonder_Plan[LINKS]){plan, plan, plan});
  return stream;
}

// The first modem refuses everything for the last two seconds of every ten.
static void run_one_second(Stream *stream) {
  stream->modems[0].refusal_percent = stream->now / SECOND % 10 >= 8 ? 100 : 0;
  stream_run(stream, SECOND);
}

// The encoder runs from 1 s to 121 s, and ignores the advice.
static Stream *stream_through_outages(bool never_reports) {
  Stream *stream = start(ALLOWANCE, 1);
  stream->never_reports = never_reports;
  for (int second = 0; second < 122; second++) {
    stream->rate = stream->min_rate = stream->max_rate = 1 <= second && second < 121 ? 100000 : 0;
    run_one_second(stream);
  }

  return stream;
}

static int64_t overcharge(const Stream *stream, int link) {
  return ALLOWANCE - stream_link(stream, link).allowance - stream->modems[link].billed;
}

static void outages_are_reported(void) {
  Stream *stream = stream_through_outages(false);
  CHECK(stream->key_frames.due == 60 && stream->key_frames.on_time >= 59);
  for (int link = 0; link < LINKS; link++) CHECK(overcharge(stream, link) == 0);
  stream_close(stream);
}

// These are the figures from before there were reports.
static void outages_are_not_reported(void) {
  Stream *stream = stream_through_outages(true);
  CHECK(stream->key_frames.due == 60 && stream->key_frames.on_time == 48);
  CHECK(overcharge(stream, 0) == 303176);
  stream_close(stream);
}

static void data_lasts_through_outages(void) {
  enum { SMALL_PLAN = 8000000 };
  Stream *stream = start(SMALL_PLAN, 1);
  stream->has_sound = true;
  stream_set_end(stream, 300 * SECOND);
  for (int second = 0; second < 300; second++) run_one_second(stream);

  CHECK(stream->was_last_key_whole && stream->key_frames.on_time >= 0.9 * stream->key_frames.due);
  CHECK(stream->modems[0].billed + stream->modems[1].billed + stream->modems[2].billed >= 0.9 * LINKS * SMALL_PLAN);
  for (int link = 0; link < LINKS; link++) CHECK(stream_link(stream, link).allowance == SMALL_PLAN - stream->modems[link].billed);
  stream_close(stream);
}

// Returns the stream's mean rate over two minutes, after one to settle. Its other counts are for those too.
static double rate_with_refusals(Stream *stream, int percent) {
  stream_run(stream, 20 * SECOND);
  stream->modems[0].refusal_percent = percent;
  stream_run(stream, 60 * SECOND);
  stream->key_frames = (Tally){0, 0};
  stream->bytes_submitted = stream->modems[0].billed = 0;
  stream_run(stream, 120 * SECOND);
  return stream->bytes_submitted / 120.0;
}

// The stream should do about as well as it would without that link, and use it again once it recovers.
static void link_keeps_refusing(int percent, int seed) {
  Stream *stream = start(ALLOWANCE, seed), *without = start(ALLOWANCE, seed);
  double rate_without = rate_with_refusals(without, 100);
  CHECK(rate_with_refusals(stream, percent) >= 0.7 * rate_without);
  CHECK(stream->key_frames.on_time >= 0.9 * stream->key_frames.due);

  Stream *sound = start(ALLOWANCE, seed);
  CHECK(rate_with_refusals(stream, 0) >= 0.7 * rate_with_refusals(sound, 0));
  CHECK(stream->modems[0].billed >= stream->bytes_submitted / 3);
  stream_close(stream);
  stream_close(without);
  stream_close(sound);
}

int main(void) {
  outages_are_reported();
  outages_are_not_reported();
  data_lasts_through_outages();
  for (int seed = 1; seed <= 5; seed++) {
    link_keeps_refusing(10, seed);
    link_keeps_refusing(30, seed);
  }

  if (!failures) puts("Every stream got past its refusals.");
  return failures != 0;
}
