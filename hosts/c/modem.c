#include "modem.h"
#include <math.h>
#include <stddef.h>

static int64_t random_below(Modem *modem, int64_t limit) {
  modem->random = modem->random * 6364136223846793005u + 1442695040888963407u;
  return (int64_t)(modem->random >> 33) % limit;
}

static int64_t draw_jitter(Modem *modem) {
  enum { STEPS = 1 << 30 };
  if (!modem->has_long_tail) return random_below(modem, modem->jitter + 1);
  return -log((random_below(modem, STEPS) + 1.0) / STEPS) * modem->jitter / 2;
}

static Datagram *slot(Modem *modem, int64_t position) { return &modem->ring[position % RING_SIZE]; }

bool modem_send(Modem *modem, Datagram datagram) {
  if (modem->refusal_percent && random_below(modem, 100) < modem->refusal_percent) return false;
  modem->billed += datagram.bytes;
  bool is_full = modem->queued_bytes + datagram.bytes > modem->buffer ||
                 (modem->most_datagrams && modem->queued - modem->launched >= modem->most_datagrams) ||
                 modem->queued - modem->acknowledged == RING_SIZE;
  bool is_policed = modem->burst && modem->burst_used + datagram.bytes > modem->burst;
  if (is_full || is_policed || random_below(modem, 100) < modem->loss_percent) return true;
  if (modem->burst) modem->burst_used += datagram.bytes;
  *slot(modem, modem->queued++) = datagram;
  modem->queued_bytes += datagram.bytes;
  return true;
}

void modem_tick(Modem *modem, int64_t now) {
  if (modem->burst) modem->burst_used = fmax(modem->burst_used - modem->policed_speed / 1000.0, 0);
  modem->credit += modem->speed / 1000.0;
  while (modem->launched < modem->queued && slot(modem, modem->launched)->bytes <= modem->credit) {
    Datagram *datagram = slot(modem, modem->launched++);
    modem->credit -= datagram->bytes;
    modem->queued_bytes -= datagram->bytes;
    datagram->arrives_at = now + modem->delay + draw_jitter(modem);
    datagram->acknowledged_at = datagram->arrives_at + modem->delay;
  }

  // An idle link can't save up its speed for later.
  if (modem->launched == modem->queued) modem->credit = 0;
}

const Datagram *modem_next_arrival(Modem *modem, int64_t now) {
  if (modem->arrived == modem->launched || slot(modem, modem->arrived)->arrives_at > now) return NULL;
  return slot(modem, modem->arrived++);
}

const Datagram *modem_next_acknowledgment(Modem *modem, int64_t now) {
  if (modem->acknowledged == modem->arrived) return NULL;
  if (slot(modem, modem->acknowledged)->acknowledged_at > now) return NULL;
  return slot(modem, modem->acknowledged++);
}
