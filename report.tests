import codec

const sample = Report {
  boat: 42,
  fix: Fix {
    position: Position { east: -1500, north: 320 },
    speed: 85,
    course: 270,
    turn_rate: -45,
  },
  cycles_left: 5,
  next_in: 217,
}

// These bytes were worked out from the layout by another program, with its own CRC.
test "a frame has the documented layout" {
  expect codec.hex(sample.encode()) == "24fa0f2800aa4036551c4eaf3bd2a9df"
  expect Report.decode(sample.encode()) == sample
}

test "a report is read just as it was sent" (report: Report) {
  expect Report.decode(report.encode()) == report
}

test "a frame with one or two flipped bits is refused" {
  for first in 0..frame_size * 8 {
    for second in first..frame_size * 8 {
      var frame = sample.encode()
      frame[first / 8] ^= u8(1) << (first % 8)
      if second != first { frame[second / 8] ^= u8(1) << (second % 8) }
      expect Report.decode(frame) fails :bad_checksum
    }
  }
}

test "a frame that's too short or too long is refused" {
  longer = concat([sample.encode(), [0]])
  expect Report.decode(longer[..each(0, 1, 12, 15, 17)]) fails :wrong_size
}

test "a receiver that's stuck at one level isn't read as a report" {
  expect Report.decode([each(u8(0), u8(0xff)); frame_size]) fails
}

// A frame with any two words, under a checksum that matches them.
pub fn with_checksum(first: u64, second: u32) -> List<u8> {
  var bytes = concat([first.le_bytes(), second.le_bytes()])
  bytes.put_le32(crc.crc32c(0, bytes))
  bytes
}

test "an impossible field is refused, even under a good checksum" {
  expect Report.decode(with_checksum(1 << 54, 359 << 9)).fix.course == 359
  expect Report.decode(with_checksum(1 << 54, 360 << 9)) fails :out_of_range
  expect Report.decode(with_checksum(0, 359 << 9)) fails :out_of_range
}

test "no two frames are read as the same report" (first: u64, second: u32) {
  bytes = with_checksum(first, second)
  report = Report.decode(bytes) catch :out_of_range { return }
  expect report.encode()[..] == bytes
}

test "each kind of damage is shown in words" {
  expect "{Damaged.wrong_size}" == "the frame isn't 16 bytes long"
  expect "{Damaged.bad_checksum}" == "the frame doesn't match its checksum"
  expect "{Damaged.out_of_range}" == "the frame has an impossible course or next slot"
}
