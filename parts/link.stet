// Keeps track of what one connection is carrying, and what that shows about it.

import ./estimate { Estimate, Sample, Speed }
import ./meter { ByteCount, Meter, PacketSize }
import ./packet { Packet }

// The size of a probe, before overhead.
pub const probe_size = 16

// One transmission that hasn't been acknowledged.
type Flight {
  sequence: Size,
  // This is none for a probe.
  packet: Packet?,
  bytes: Int,
  sent_at: Moment,
  // The link's load and its total of deliveries when this was sent.
  bytes_ahead: Int,
  delivered_before: Int,
}

pub type Link {
  pub readonly meter: Meter,
  pub readonly estimate: Estimate,
  // Oldest first.
  in_flight: Deque<Flight> = Deque(),
  next_sequence: Size = 0,
  newest_acknowledged: Int = -1,
  pub readonly bytes_delivered: Int = 0,
}

pub fn Link.new(meter: Meter, usual_speed: Speed) -> Link {
  Link { meter, estimate: Estimate.new(usual_speed) }
}

pub fn Link.set_allowance(edit self, allowance: ByteCount) { @meter.set_allowance(allowance) }

// A flight is overtaken once a later one is acknowledged. It's then in no queue, and probably lost.
fn Link.is_overtaken(self, flight: Flight) -> Bool { flight.sequence < @newest_acknowledged }

// Returns how long the link should take to clear what it has been given.
pub fn Link.backlog(self, now: Moment) -> Duration {
  // Whatever was cleared more than a base trip ago would have been acknowledged by now.
  var clear_at = now - @estimate.base_trip
  for flight in @in_flight {
    if @is_overtaken(flight) { continue }
    clear_at = max(clear_at, flight.sent_at) + @estimate.time_to_send(flight.bytes)
  }

  max(clear_at - now, 0s)
}

// Charges the plan for a packet, or for a probe if there's none, and returns the sequence number
// that its acknowledgment has to give. Every byte that a link is given goes through here.
pub fn Link.transmit(edit self, packet: Packet?, now: Moment) -> Size {
  proved require @meter.can_afford(size_of(packet))

  size = size_of(packet)
  var bytes_ahead = 0
  for flight in @in_flight {
    if not @is_overtaken(flight) { bytes_ahead += flight.bytes }
  }

  sequence = @next_sequence
  @in_flight.push_back(Flight {
    sequence,
    packet,
    bytes: @meter.cost(size),
    sent_at: now,
    bytes_ahead,
    delivered_before: @bytes_delivered,
  })

  @meter.charge(size)
  @next_sequence += 1
  sequence
}

fn size_of(packet: Packet?) -> PacketSize { packet?.size else probe_size }

// Returns the packet that arrived, or none for a probe or a sequence number that isn't awaited.
pub fn Link.acknowledge(edit self, sequence: Int, now: Moment) -> Packet? {
  flight = try remove_flight(edit @in_flight, sequence)
  @bytes_delivered += flight.bytes
  sample = Sample {
    round_trip: now - flight.sent_at,
    bytes: flight.bytes,
    bytes_ahead: flight.bytes_ahead,
    bytes_delivered: @bytes_delivered - flight.delivered_before,
  }

  if flight.packet is not none {
    @estimate.note_delivery(sample)
  } else if not @is_overtaken(flight) {
    @estimate.note_probe(sample.round_trip)
  }

  @newest_acknowledged = max(@newest_acknowledged, sequence)
  flight.packet
}

fn remove_flight(edit flights: Deque<Flight>, sequence: Int) -> Flight? {
  for index in 0..flights.size {
    if flights[index].sequence == sequence { return flights.remove(index) }
  }

  none
}
