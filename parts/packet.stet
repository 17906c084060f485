// What the library knows of a packet. Its contents stay with the caller.

import ./meter { PacketSize }

// How much the stream needs a packet. Critical packets, such as audio, are essential too, and are
// the only ones that get a duplicate.
pub type Importance = optional | essential | critical

// Packets are numbered from 0, in the order they were submitted.
pub data Packet {
  number: Size,
  size: PacketSize,
  importance: Importance,
  submitted_at: Moment,
  deadline: Moment,
}
