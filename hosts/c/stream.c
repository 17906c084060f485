#include "stream.h"
#include <assert.h>
#include <stdlib.h>

static void open_bonder(Stream *stream, const int64_t usual_speeds[LINKS]) {
  bonder_Bonder_new(stream->now, &stream->bonder);
  for (int link = 0; link < LINKS; link++) {
    bonder_Plan plan = {.allowance = 1000000000, .reserve = 5000000, .overhead = OVERHEAD, .usual_speed = usual_speeds[link]};
    if (bonder_Bonder_add_link(&stream->bonder, &plan).kind != bonder_IntOrProblem_ok) abort();
  }
}

Stream *stream_open(int64_t rate, uint64_t seed) {
  static const int64_t speeds[LINKS] = {250000, 150000, 100000};
  static const int64_t delays[LINKS] = {30 * MS, 45 * MS, 70 * MS};

  Stream *stream = calloc(1, sizeof *stream);
  if (!stream) abort();
  stream->read_interval = 1 * MS;
  stream->rate = stream->max_rate = rate;
  stream->min_rate = 25000;
  stream->lowest_advice = INT64_MAX;
  stream->latency = 1 * SECOND;
  stream->group = 50;
  stream->key_weight = 6;
  stream->has_sound = stream->has_optional_frames = true;
  open_bonder(stream, (int64_t[]){125000, 125000, 125000});

  for (int link = 0; link < LINKS; link++) {
    stream->modems[link] = (Modem){.speed = speeds[link], .delay = delays[link], .jitter = 20 * MS,
                                   .buffer = 300000, .loss_percent = 1, .random = seed * LINKS + link};
  }

  return stream;
}

void stream_guess_speeds(Stream *stream, const int64_t usual_speeds[LINKS]) {
  bonder_drop_Bonder(&stream->bonder);
  open_bonder(stream, usual_speeds);
}

void stream_use_plans(Stream *stream, const bonder_Plan plans[LINKS]) {
  bonder_drop_Bonder(&stream->bonder);
  bonder_Bonder_new(stream->now, &stream->bonder);
  for (int link = 0; link < LINKS; link++) {
    if (bonder_Bonder_add_link(&stream->bonder, &plans[link]).kind != bonder_IntOrProblem_ok) abort();
  }
}

void stream_set_end(Stream *stream, int64_t end) {
  if (bonder_Bonder_set_end(&stream->bonder, end, stream->now).kind != bonder_NothingOrProblem_ok) abort();
}

void stream_close(Stream *stream) {
  bonder_drop_Bonder(&stream->bonder);
  free(stream);
}

static Packet *find_packet(Stream *stream, int64_t number) { return &stream->packets[number % MAX_HELD]; }

static void submit(Stream *stream, int64_t bytes, bonder_Importance importance, bool is_key) {
  for (; bytes > 0; bytes -= MAX_PACKET) {
    int64_t size = bytes < MAX_PACKET ? bytes : MAX_PACKET, deadline = stream->now + stream->latency;
    bonder_IntOrProblem number = bonder_Bonder_submit(&stream->bonder, size, importance, deadline, stream->now);
    assert(number.kind == bonder_IntOrProblem_ok && !find_packet(stream, number.ok)->is_held);
    *find_packet(stream, number.ok) = (Packet){.size = size, .deadline = deadline, .importance = importance, .is_held = true,
                                               .is_key = is_key, .ends_frame = bytes == size};
    stream->submitted++;
    stream->bytes_submitted += size;
  }
}

// The sound is critical. The picture has 25 frames a second, and each group of them starts with a
// large key frame. Nothing refers to the odd frames, so they're optional.
static void encode(Stream *stream) {
  enum { SOUND_PACKET = 80, SOUND_RATE = 50 * SOUND_PACKET, FRAME_RATE = 25 };

  if (stream->rate <= stream->slideshow_rate) {
    if (stream->now % SECOND == 0) submit(stream, stream->rate, bonder_Importance_essential, true);
    return;
  }

  if (stream->has_sound && stream->now % (20 * MS) == 0) submit(stream, SOUND_PACKET, bonder_Importance_critical, false);
  if (stream->now % (20 * MS) == 0) submit(stream, stream->extra_sound, bonder_Importance_critical, false);
  if (stream->now % (40 * MS) != 0) return;

  int64_t frame = stream->now / (40 * MS) % stream->group;
  int64_t picture_rate = stream->rate - (stream->has_sound ? SOUND_RATE : 0);
  int64_t bytes = picture_rate * stream->group / FRAME_RATE / (stream->group - 1 + stream->key_weight);
  bool is_optional = stream->has_optional_frames && frame % 2;
  submit(stream, frame == 0 ? bytes * stream->key_weight : bytes,
         is_optional ? bonder_Importance_optional : bonder_Importance_essential, frame == 0);
}

static void receive(Stream *stream, int link) {
  Modem *modem = &stream->modems[link];
  const Datagram *datagram;
  modem_tick(modem, stream->now);

  while ((datagram = modem_next_arrival(modem, stream->now))) {
    if (datagram->packet < stream->judged) continue;
    Packet *packet = find_packet(stream, datagram->packet);
    int64_t trip = stream->now - (packet->deadline - stream->latency);
    if (!packet->has_arrived && trip > stream->longest_trip) stream->longest_trip = trip;
    packet->has_arrived = true;
  }

  if (stream->now % stream->read_interval != 0) return;
  while ((datagram = modem_next_acknowledgment(modem, stream->now))) {
    bonder_Bonder_acknowledge(&stream->bonder, link, datagram->sequence, stream->now);
  }
}

static void set_rate(Stream *stream, int64_t rate) {
  stream->rate = rate > stream->max_rate ? stream->max_rate : rate < stream->min_rate ? stream->min_rate : rate;
}

// A datagram that's refused never left. Once the library knows, the next action can send it elsewhere.
static void send_on(Stream *stream, int64_t link, Datagram datagram) {
  if (modem_send(&stream->modems[link], datagram) || stream->never_reports) return;
  bonder_Bonder_report_unsent(&stream->bonder, link, datagram.sequence, stream->now);
}

// Does what the library says, until it has nothing more.
static void transmit(Stream *stream) {
  for (;;) {
    bonder_Action action = bonder_Bonder_next(&stream->bonder, stream->now);
    switch (action.kind) {
      case bonder_Action_idle:
        return;
      case bonder_Action_send: {
        Packet *packet = find_packet(stream, action.send.packet);
        assert(packet->is_held && stream->now <= packet->deadline);
        stream->duplicated += ++packet->copies == 2 && packet->importance == bonder_Importance_critical;
        send_on(stream, action.send.link,
                (Datagram){.sequence = action.send.sequence, .packet = action.send.packet, .bytes = packet->size + OVERHEAD});
        break;
      }
      case bonder_Action_probe:
        send_on(stream, action.probe.link,
                (Datagram){.sequence = action.probe.sequence, .packet = NO_PACKET, .bytes = action.probe.size + OVERHEAD});
        break;
      case bonder_Action_release:
        assert(find_packet(stream, action.release.packet)->is_held);
        find_packet(stream, action.release.packet)->is_held = false;
        break;
      case bonder_Action_lower_rate:
        if (action.lower_rate < stream->lowest_advice) stream->lowest_advice = action.lower_rate;
        stream->useless_advice += action.lower_rate >= stream->rate;
        if (action.lower_rate < stream->rate) set_rate(stream, action.lower_rate);
        break;
      case bonder_Action_raise_rate:
        if (action.raise_rate > stream->rate) set_rate(stream, action.raise_rate);
        break;
    }
  }
}

// Plays the viewer, who needs each packet by its deadline.
static void judge(Stream *stream) {
  while (stream->judged < stream->submitted && find_packet(stream, stream->judged)->deadline <= stream->now) {
    const Packet *packet = find_packet(stream, stream->judged++);
    stream->tallies[packet->importance].due++;
    stream->tallies[packet->importance].on_time += packet->has_arrived;

    stream->is_frame_broken |= !packet->has_arrived;
    if (!packet->ends_frame) continue;
    stream->key_frames.due += packet->is_key;
    stream->key_frames.on_time += packet->is_key && !stream->is_frame_broken;
    if (packet->is_key) stream->was_last_key_whole = !stream->is_frame_broken;
    stream->is_frame_broken = false;
  }
}

static void count_stalls(Stream *stream) {
  for (int link = 0; link < LINKS; link++) {
    bool is_stalled = stream_link(stream, link).health == bonder_Health_stalled;
    stream->stalls += is_stalled && !stream->is_stalled[link];
    stream->is_stalled[link] = is_stalled;
  }
}

void stream_run(Stream *stream, int64_t duration) {
  for (int64_t end = stream->now + duration; stream->now < end; stream->now += MS) {
    for (int link = 0; link < LINKS; link++) receive(stream, link);
    judge(stream);
    if (stream->now % (5 * MS) != 0) continue;
    encode(stream);
    transmit(stream);
    count_stalls(stream);
  }
}

bonder_LinkStatus stream_link(const Stream *stream, int link) {
  bonder_LinkStatusOrNone status = bonder_Bonder_link_status(&stream->bonder, link);
  assert(status.is_some);
  return status.value;
}

double stream_take_score(Stream *stream, bonder_Importance importance) {
  Tally tally = stream->tallies[importance];
  stream->tallies[importance] = (Tally){0, 0};
  return tally.due ? 100.0 * tally.on_time / tally.due : 100.0;
}
