// Streams a walk through town over three simulated modems, and prints a line every two seconds.
// It then streams a ten-minute event on plans that are too small for it, with and without an end.
#include <stdio.h>
#include "stream.h"

static long kilobits(int64_t bytes) { return (long)(bytes * 8 / 1000); }

static void print_scores(Stream *stream) {
  printf(" %5.0f %9.0f %8.0f\n", stream_take_score(stream, bonder_Importance_critical),
         stream_take_score(stream, bonder_Importance_essential), stream_take_score(stream, bonder_Importance_optional));
}

static const char *change_conditions(Stream *stream, int second) {
  Modem *modems = stream->modems;
  switch (second) {
    case 8:
      modems[0].speed = 0;
      return "A stalls under a bridge";
    case 16:
      modems[0].speed = 250000;
      return "A is back";
    case 26:
      modems[0].speed = 60000, modems[1].speed = 50000, modems[2].speed = 40000;
      return "a crowd slows every link";
    case 38:
      modems[0].speed = 250000, modems[1].speed = 150000, modems[2].speed = 100000;
      return "the crowd thins";
    case 56:
      bonder_Bonder_set_allowance(&stream->bonder, 0, 5200000);
      return "A's plan is about to reach its reserve";
    case 68:
      modems[1].refusal_percent = 100;
      return "B loses its connection, and what it refuses is reported";
    case 74:
      modems[1].refusal_percent = 0;
      return "B is back";
    default:
      return NULL;
  }
}

static void walk_through_town(void) {
  Stream *stream = stream_open(300000, 1);
  int64_t billed[LINKS] = {0};

  puts("               kbit/s sent (estimated speed)                   % on time");
  puts("time encoder   A               B               C               sound essential optional");
  for (int second = 0; second < 80; second += 2) {
    const char *event = change_conditions(stream, second);
    if (event) printf("-- %s\n", event);
    stream_run(stream, 2 * SECOND);

    printf("%3ds %7ld  ", second + 2, kilobits(stream->rate));
    for (int link = 0; link < LINKS; link++) {
      bonder_LinkStatus status = stream_link(stream, link);
      const char *mark = status.health != bonder_Health_working ? "down" : status.is_nearly_used_up ? "low" : "";
      printf("%4ld (%4ld) %-4s", kilobits(stream->modems[link].billed - billed[link]) / 2, kilobits(status.speed), mark);
      billed[link] = stream->modems[link].billed;
    }

    print_scores(stream);
  }

  stream_close(stream);
}

static void cover_event(bool has_end) {
  Stream *stream = stream_open(300000, 1);
  bonder_Plan plan = {.allowance = 32000000, .reserve = 2000000, .overhead = OVERHEAD, .usual_speed = 125000};
  stream_use_plans(stream, (bonder_Plan[LINKS]){plan, plan, plan});

  // This is all that pacing needs. Call it again if the event runs over.
  if (has_end) bonder_Bonder_set_end(&stream->bonder, stream->now + 600 * SECOND, stream->now);

  printf("\nTen minutes on three plans of 32 MB, %s\n", has_end ? "with the end set" : "with no end set");
  puts("               MB left (held back)                       % on time");
  puts("time encoder   A             B             C             sound essential optional");
  for (int minute = 1; minute <= 10; minute++) {
    stream_run(stream, 60 * SECOND);
    printf("%3dm %7ld  ", minute, kilobits(stream->rate));
    for (int link = 0; link < LINKS; link++) {
      bonder_LinkStatus status = stream_link(stream, link);
      printf("%5.1f (%4.1f)  ", status.allowance / 1e6, status.held_back / 1e6);
    }

    print_scores(stream);
  }

  stream_close(stream);
}

int main(void) {
  walk_through_town();
  cover_event(false);
  cover_event(true);
}
