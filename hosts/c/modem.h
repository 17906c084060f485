// A simulated mobile connection, which stands in for a socket and the receiver behind it.
#ifndef MODEM_H
#define MODEM_H
#include <stdbool.h>
#include <stdint.h>

// Times are in microseconds, like the library's.
#define MS INT64_C(1000)
#define SECOND INT64_C(1000000)

enum { NO_PACKET = -1, RING_SIZE = 4096 };

typedef struct {
  int64_t sequence, packet, bytes;
  int64_t arrives_at, acknowledged_at;  // The modem fills these in.
} Datagram;

typedef struct {
  // A scenario can change these at any time.
  int64_t speed;          // In bytes per second. At 0, the modem keeps what it's given.
  int64_t delay, jitter;  // One way. The jitter is drawn evenly, from zero to this much.
  bool has_long_tail;     // The jitter is exponential instead, with the same mean.
  int64_t buffer;         // It drops what doesn't fit in this many bytes.
  int most_datagrams;     // Unless this is 0, it also holds no more than this many, with the one being sent.
  int loss_percent;
  int refusal_percent;    // At 100 it has lost its connection, but still delivers what it has.
  // A carrier may pass this many bytes at full speed, and then drop what's beyond `policed_speed`.
  int64_t burst, policed_speed;

  int64_t billed;  // Everything that it accepted, whether or not that arrived.

  // Each datagram goes through the ring in order. It's queued, then in the air, and then it has
  // arrived and its acknowledgment is on the way back.
  Datagram ring[RING_SIZE];
  int64_t queued, launched, arrived, acknowledged;
  int64_t queued_bytes;
  double credit, burst_used;
  uint64_t random;
} Modem;

// Returns false if the datagram was refused, as when `sendto` fails. A loss is silent.
bool modem_send(Modem *modem, Datagram datagram);

// Call this once for each millisecond.
void modem_tick(Modem *modem, int64_t now);

// These return the next datagram to have reached the receiver, or to have been acknowledged, or NULL.
const Datagram *modem_next_arrival(Modem *modem, int64_t now);
const Datagram *modem_next_acknowledgment(Modem *modem, int64_t now);

#endif
