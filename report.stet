// A position report, and the frame that carries it through one slot.
//
// A frame is three little-endian words. Each one's fields are listed from its lowest bit, and the
// signed ones are stored with half their range added.
//
//   64 bits   east (21), north (21), boat (12), next_in (10)
//   32 bits   speed (9), course (9), turn_rate (11), cycles_left (3)
//   32 bits   the CRC-32C of the 12 bytes before it

pub module

must not panic

import crc

import ./channel
import ./fix { Course, Fix, Position }

pub const frame_size = 16
const body_size = 12

// Every frame fits one slot.
claim frame_size * 8 + channel.modem_bits
  <= channel.bits_per_second * channel.slot_length.ms() / 1000

pub const max_boats = 4096
pub const max_cycles_left = 7

// A boat's number in the fleet. No two boats should have the same one.
pub type BoatId = u16 where it < max_boats

pub type CyclesLeft = Int where 0 <= it <= max_cycles_left
pub type SlotsAhead = Int where 1 <= it < 1024

pub data Report {
  boat: BoatId,
  fix: Fix,

  // The boat keeps this slot for at most this many more cycles. With 0, this is its last use.
  cycles_left: CyclesLeft,

  // The boat's next report comes this many slots after this one.
  next_in: SlotsAhead,
}

pub type Frame = [u8; frame_size]

pub type Damaged = wrong_size | bad_checksum | out_of_range

Damaged is Shown {
  fn text(self) -> Text {
    match self {
      :wrong_size => "the frame isn't {frame_size} bytes long"
      :bad_checksum => "the frame doesn't match its checksum"
      :out_of_range => "the frame has an impossible course or next slot"
    }
  }
}

const meters_bias = 1 << 20
const turn_rate_bias = 1 << 10

pub fn Report.encode(self) -> Frame {
  claim Report.decode(result) == self

  (first, second) = pack(self)
  var frame = [u8(0); frame_size]
  frame.store_le64(0, first)
  frame.store_le32(8, second)
  frame.store_le32(body_size, crc.crc32c(0, frame[..body_size]))
  frame
}

pub fn Report.decode(bytes: [u8]) -> Report fails Damaged {
  claim if bytes.size != frame_size { fails :wrong_size }

  if bytes.size != frame_size { fail :wrong_size }
  if bytes.load_le32(body_size) != crc.crc32c(0, bytes[..body_size]) { fail :bad_checksum }
  unpack(bytes.load_le64(0), bytes.load_le32(8)) else fail :out_of_range
}

// A frame is refused if any one of its bytes has changed, however many bits of it.
pub proof fn a_changed_byte_is_refused(frame: Frame, damaged: Frame, at: Int) {
  require 0 <= at < frame_size, Report.decode(frame) succeeds
  require every i in 0..frame_size { (damaged[i] != frame[i]) == (i == at) }

  claim Report.decode(damaged) fails :bad_checksum

  if at < body_size {
    crc.crc32c_shows_change(0, frame[..body_size], at, damaged[at])
  }
}

fn pack(report: Report) -> (u64, u32) {
  claim unpack(result.0, result.1) == report

  first = u64(report.fix.position.east + meters_bias)
    | (u64(report.fix.position.north + meters_bias) << 21)
    | (u64(report.boat) << 42)
    | (u64(report.next_in) << 54)

  second = u32(report.fix.speed)
    | (u32(report.fix.course) << 9)
    | (u32(report.fix.turn_rate + turn_rate_bias) << 18)
    | (u32(report.cycles_left) << 29)

  (first, second)
}

fn unpack(first: u64, second: u32) -> Report? {
  position = Position {
    east: i32(first & 0x1f_ffff) - meters_bias,
    north: i32((first >> 21) & 0x1f_ffff) - meters_bias,
  }

  fix = Fix {
    position,
    speed: Int(second & 0x1ff),
    course: try Course.of(Int((second >> 9) & 0x1ff)),
    turn_rate: Int((second >> 18) & 0x7ff) - turn_rate_bias,
  }

  Report {
    boat: u16((first >> 42) & 0xfff),
    fix,
    cycles_left: Int(second >> 29),
    next_in: try SlotsAhead.of(Int(first >> 54)),
  }
}
