// Parses the times and the offsets that are written in the files.
import time
import zone
import ./clocks { Instant, Offset, Seconds, Stamp }

const date_end = ascii_set("Tt ")
const clock_bytes = ascii_set("0123456789:")

// Reads a time in ISO 8601, with or without an offset, or a bare date.
pub fn parse_stamp(text: Str) -> Stamp? {
  parsed = try zone.parse_iso8601(text)
  written = parsed.local_time()
  separator = text.find_in(date_end) else return :date(written.date)
  clock = text[separator + 1..text.skip(separator + 1, clock_bytes)]
  var reading = Seconds(written.date.at(written.time).seconds())
  var nanos = written.time.ms * 1_000_000 + parsed.extra_nanos

  // The parser moves a leap second to the next minute, which may be on the next day.
  if clock.ends_with("60") {
    reading -= 1
    nanos += 1_000_000_000
  }

  // It has no year 10000, so it holds 9999-12-31T24:00 back in the second before.
  if clock.starts_with("24") and written.time.hour == 23 {
    reading += 1
    nanos = 0
  }

  if parsed.offset is some(offset) {
    :zoned(Instant { second: reading - offset, nanos }, try Offset.of(offset))
  } else {
    :local(reading)
  }
}

// Reads +HH:MM or -HH:MM, with :SS if there are seconds.
pub fn parse_offset(text: Str) -> Offset? {
  digits = try (text.strip_prefix("+") else text.strip_prefix("-"))
  if digits.has('.') { return none }
  seconds = (try time.TimeOfDay.parse(digits)).ms_since_midnight() / 1000
  if text.starts_with("-") { -seconds } else { seconds }
}
