// Submits packets with deadlines of every magnitude, at the clock's earliest, usual and latest times.
// A deadline is checked on its way in from C, so no proof or test in Stet can see it end the program.
#include <stdio.h>
#include "bonder.h"

#define FARTHEST (INT64_C(1) << 59)

// Follows one packet for a few seconds, and returns whether it was refused or released as it should be.
static bool is_handled(int64_t deadline, int64_t start, bonder_Importance importance, bool is_answered) {
  bonder_Bonder bonder;
  bonder_Bonder_new(start, &bonder);
  bonder_Plan plan = {.allowance = 1000000, .reserve = 0, .overhead = 80, .usual_speed = 125000};
  for (int link = 0; link < 2; link++) bonder_Bonder_add_link(&bonder, &plan);

  bool is_accepted = bonder_Bonder_submit(&bonder, 1200, importance, deadline, start).kind == bonder_IntOrProblem_ok;
  int releases = 0;
  int64_t end = start + 3000000;
  for (int64_t now = start; now <= end; now += 100000) {
    bonder_Action action;
    while ((action = bonder_Bonder_next(&bonder, now)).kind != bonder_Action_idle) {
      if (action.kind == bonder_Action_probe) bonder_Bonder_acknowledge(&bonder, action.probe.link, action.probe.sequence, now);
      if (action.kind == bonder_Action_send && is_answered) bonder_Bonder_acknowledge(&bonder, action.send.link, action.send.sequence, now);
      releases += action.kind == bonder_Action_release;
    }
  }

  bonder_drop_Bonder(&bonder);
  if (deadline < -FARTHEST || deadline > FARTHEST) return !is_accepted && releases == 0;
  return is_accepted && releases == (is_answered || deadline < end);
}

static int check(int64_t deadline) {
  static const int64_t starts[] = {-FARTHEST, 0, FARTHEST - 3000000};
  int failures = 0;
  for (int start = 0; start < 3; start++) {
    for (bonder_Importance importance = bonder_Importance_optional; importance <= bonder_Importance_critical; importance++) {
      failures += !is_handled(deadline, starts[start], importance, false) + !is_handled(deadline, starts[start], importance, true);
    }
  }

  if (failures) printf("FAILED: a deadline of %lld\n", (long long)deadline);
  return failures;
}

int main(void) {
  int failures = 0;
  for (int power = 0; power < 63; power++) {
    for (int step = -1; step <= 1; step++) {
      int64_t distance = (INT64_C(1) << power) + step;
      failures += check(distance) + check(-distance);
    }
  }

  failures += check(INT64_MAX) + check(INT64_MIN);
  if (!failures) puts("Every deadline was kept or refused.");
  return failures != 0;
}
