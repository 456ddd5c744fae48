// The sample table of body proportions, which turns a measurement of any bone into a range of body
// lengths. Bones of different kinds can then be compared.
import ./anatomy { Bone, Portion, Zone }

pub const max_millimeters = 3000

pub type Millimeters = Int where 1 <= it <= max_millimeters

// Body lengths are in tenths of a meter, which is also how they're shown. So two ranges that look
// as if they meet really do.
pub const reference_decimeters = 85

pub type Dimension = length | width(Zone)

pub data Proportions {
  length: Millimeters,
  head: Millimeters,
  middle: Millimeters,
  tail: Millimeters,
}

// These are round figures for an Allosaurus of the reference length, and not published data.
pub table proportions(bone: Bone) -> Proportions {
  :braincase  => Proportions { length: 190, head: 90, middle: 120, tail: 170 }
  :dentary    => Proportions { length: 480, head: 75, middle: 70, tail: 130 }
  :sacrum     => Proportions { length: 600, head: 150, middle: 110, tail: 160 }
  :scapula    => Proportions { length: 720, head: 190, middle: 60, tail: 150 }
  :humerus    => Proportions { length: 360, head: 150, middle: 55, tail: 115 }
  :ulna       => Proportions { length: 270, head: 90, middle: 35, tail: 60 }
  :pubis      => Proportions { length: 700, head: 220, middle: 50, tail: 340 }
  :ischium    => Proportions { length: 620, head: 200, middle: 45, tail: 110 }
  :femur      => Proportions { length: 850, head: 200, middle: 100, tail: 185 }
  :tibia      => Proportions { length: 720, head: 220, middle: 85, tail: 190 }
  :fibula     => Proportions { length: 670, head: 130, middle: 35, tail: 65 }
  :metatarsal => Proportions { length: 360, head: 110, middle: 50, tail: 80 }
}

pub fn reference(bone: Bone, dimension: Dimension) -> Millimeters {
  row = proportions(bone)
  match dimension {
    :length => row.length
    :width(:head) => row.head
    :width(:middle) => row.middle
    :width(:tail) => row.tail
  }
}

// The best measurement that can be taken from what survives.
pub fn dimension_for(portion: Portion) -> Dimension {
  // Nobody is asked to measure a part that's missing.
  claim match result {
    :length => every zone: Zone { portion.has(zone) }
    :width(zone) => portion.has(zone)
  }

  match portion {
    :whole => :length
    :head | :head_and_middle => :width(:head)
    :tail | :middle_and_tail => :width(:tail)
    :middle => :width(:middle)
  }
}

pub type Percent = Int where 0 <= it < 100

// How far an animal may differ from the table. Widths vary more than lengths do, and crush more.
pub table Allowance | label: Str | for_length: Percent | for_width: Percent {
  tight             | "Pristine" | 4                   | 8
  usual             | "Ordinary" | 8                   | 14
  wide              | "Crushed"  | 15                  | 25
}

// A width is always allowed more than a length, and worse preservation more than better.
claim every allowance: Allowance { allowance.for_length < allowance.for_width }
claim Allowance.tight.for_length < Allowance.usual.for_length < Allowance.wide.for_length
claim Allowance.tight.for_width < Allowance.usual.for_width < Allowance.wide.for_width

pub fn Allowance.percent(self, dimension: Dimension) -> Percent {
  if dimension == :length { @for_length } else { @for_width }
}

// A range of body lengths in decimeters, with both ends included.
pub data Lengths { low: Int, high: Int }

pub fn Lengths.meets(self, other: Lengths) -> Bool { @low <= other.high and other.low <= @high }

// The range is rounded outward, so that rounding never makes a mismatch.
pub fn body_lengths(measured: Millimeters, reference: Millimeters, percent: Percent) -> Lengths {
  spec least = measured * reference_decimeters * (100 - percent)
  spec most = measured * reference_decimeters * (100 + percent)
  claim result.low * reference * 100 <= least < (result.low + 1) * reference * 100
  claim (result.high - 1) * reference * 100 < most <= result.high * reference * 100
  claim result.low <= result.high

  scaled: Int = measured * reference_decimeters
  Lengths {
    low: scaled * (100 - percent) / (reference * 100),
    high: (scaled * (100 + percent)).ceil_div(reference * 100),
  }
}

// 8.5 m less 8% is 7.82 m, and plus 8% is 9.18 m.
expect body_lengths(850, 850, 8) == Lengths { low: 78, high: 92 }
expect body_lengths(100, 200, 20) == Lengths { low: 34, high: 51 }
expect Lengths { low: 1, high: 5 }.meets(Lengths { low: 5, high: 9 })
expect not Lengths { low: 6, high: 9 }.meets(Lengths { low: 1, high: 5 })
expect reference(:tibia, dimension_for(:middle_and_tail)) == 190
