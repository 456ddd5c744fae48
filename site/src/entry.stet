// A measurement as it stands in a form, which may be half filled in.
import ./rules/piece { Measurement }
import ./rules/proportions { Lengths, Millimeters, max_millimeters }

pub data Entry { typed: Text = "", is_impossible: Bool = false }

pub const unreadable = "Enter whole millimeters, from 1 to {max_millimeters}."

pub fn Entry.of(measurement: Measurement) -> Entry {
  match measurement {
    :not_yet => Entry {}
    :impossible => Entry { is_impossible: true }
    :taken(millimeters) => Entry { typed: "{millimeters}" }
  }
}

// It's none if what's typed isn't a measurement.
pub fn Entry.measurement(self) -> Measurement? {
  if @is_impossible { return :impossible }
  if @typed.is_blank() { return :not_yet }
  :taken(try Millimeters.of(try @typed.trim().to_int()))
}

// An animal under 1 m or over 13 m long more likely means centimeters, or an extra digit.
pub fn is_unlikely(lengths: Lengths) -> Bool { lengths.high <= 10 or lengths.low > 130 }

expect Entry { typed: " 85 " }.measurement() == :taken(85)
expect Entry { typed: "x", is_impossible: true }.measurement() == :impossible
expect Entry { typed: each("0", "-4", "3001", "8.5", "12 cm") }.measurement() is none

test "a measurement reads back from its entry" (measurement: Measurement) {
  expect Entry.of(measurement).measurement() == measurement
}
