// A reporter's program in small: an encoder, three modems, and the library between them.
#ifndef STREAM_H
#define STREAM_H
#include "bonder.h"
#include "modem.h"

enum { LINKS = 3, OVERHEAD = 80, MAX_PACKET = 1200, MAX_HELD = 1 << 16, IMPORTANCES = 3 };

// A real program would keep the packet's contents here too.
typedef struct {
  int64_t size, deadline;
  bonder_Importance importance;
  bool is_held, has_arrived;
  int copies;  // How often it has been sent.
  bool is_key, ends_frame;
} Packet;

// Counts the packets of one importance, or the key frames, whose deadline has passed.
typedef struct { int64_t due, on_time; } Tally;

typedef struct {
  bonder_Bonder bonder;
  Modem modems[LINKS];
  int64_t now;
  int64_t read_interval;  // How often acknowledgments are passed on.
  bool never_reports;     // The library isn't told of the datagrams that a modem refuses.
  int64_t rate;  // The encoder's, in bytes per second.
  int64_t min_rate, max_rate;
  int64_t slideshow_rate;  // At this rate or less, it only makes one frame a second, and no sound.
  int64_t latency;     // How long each packet has to arrive.
  int64_t group;       // The number of frames from one key frame to the next.
  int64_t key_weight;  // A key frame is this many times the size of another frame.
  bool has_sound, has_optional_frames;
  int64_t extra_sound;  // Unless this is 0, there's this much sound every 20 ms, on top of the rate.

  Packet packets[MAX_HELD];  // By number, going round.
  int64_t submitted, judged;
  Tally tallies[IMPORTANCES], key_frames;
  bool was_last_key_whole;
  bool is_frame_broken;  // The frame that's being judged has lost a packet.
  int64_t bytes_submitted;
  int64_t duplicated;     // How many critical packets have been sent more than once.
  int64_t lowest_advice;  // The lowest rate that the encoder has been told to go down to.
  int useless_advice;     // How often it has been told to go down to a rate that's no lower.
  int64_t longest_trip;   // The longest that a packet has taken to arrive since it was submitted.
  int64_t stalls;         // How often a link has become stalled.
  bool is_stalled[LINKS];
} Stream;

// Starts with 2, 1.2 and 0.8 Mbit/s of modems, and 1 GB on each plan, of which 5 MB is a reserve. The
// encoder can go from 200 kbit/s up to `rate`.
Stream *stream_open(int64_t rate, uint64_t seed);

// Starts a new stream's bonder again, with these in place of the usual speeds of 125,000.
void stream_guess_speeds(Stream *stream, const int64_t usual_speeds[LINKS]);

// The same, with these plans in place of the usual ones.
void stream_use_plans(Stream *stream, const bonder_Plan plans[LINKS]);

// Says when the stream has to last until, so that its plans aren't used up before then.
void stream_set_end(Stream *stream, int64_t end);

void stream_run(Stream *stream, int64_t duration);
void stream_close(Stream *stream);

bonder_LinkStatus stream_link(const Stream *stream, int link);

// Returns the percentage that have arrived on time since it was last asked, or 100 if none were due.
double stream_take_score(Stream *stream, bonder_Importance importance);

#endif
