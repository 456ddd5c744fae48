// The bones that the page knows, and the portions that each can break into.

// Every bone is read as three zones along its length. A zone counts as surviving only if more than
// half of it does, so two pieces of one bone can never both have the same zone.
pub type Zone = head | middle | tail

// Only bones that an animal has once, or once on each side, are listed. A second rib or tooth
// would say nothing about a second animal.
pub table Bone | label: Str       | place: Str           | is_paired: Bool | head: Str      | middle: Str | tail: Str {
  braincase    | "braincase"      | "back of the skull"  | false           | "front end"    | "middle"    | "neck end"
  dentary      | "dentary"        | "lower jaw"          | true            | "chin end"     | "middle"    | "back end"
  sacrum       | "sacrum"         | "spine at the hips"  | false           | "front end"    | "middle"    | "tail end"
  scapula      | "scapula"        | "shoulder blade"     | true            | "shoulder end" | "blade"     | "top end"
  humerus      | "humerus"        | "upper arm"          | true            | "shoulder end" | "shaft"     | "elbow end"
  ulna         | "ulna"           | "forearm"            | true            | "elbow end"    | "shaft"     | "wrist end"
  pubis        | "pubis"          | "front of the hip"   | true            | "hip end"      | "shaft"     | "boot"
  ischium      | "ischium"        | "back of the hip"    | true            | "hip end"      | "shaft"     | "lower end"
  femur        | "femur"          | "thigh"              | true            | "hip end"      | "shaft"     | "knee end"
  tibia        | "tibia"          | "shin"               | true            | "knee end"     | "shaft"     | "ankle end"
  fibula       | "fibula"         | "calf"               | true            | "knee end"     | "shaft"     | "ankle end"
  metatarsal   | "metatarsal III" | "middle of the foot" | true            | "ankle end"    | "shaft"     | "toe end"
}

pub fn Bone.zone_name(self, zone: Zone) -> Str {
  match zone {
    :head => @head
    :middle => @middle
    :tail => @tail
  }
}

// A piece is all in one lump, so its zones run unbroken from `first` to `last`.
pub table Portion | first: Zone | last: Zone {
  whole           | :head       | :tail
  head_and_middle | :head       | :middle
  middle_and_tail | :middle     | :tail
  head            | :head       | :head
  middle          | :middle     | :middle
  tail            | :tail       | :tail
}

pub fn Portion.has(self, zone: Zone) -> Bool {
  // The claims about portions all rest on this one.
  claim result == match zone {
    :head => self is :whole | :head_and_middle | :head
    :middle => self is :whole | :head_and_middle | :middle_and_tail | :middle
    :tail => self is :whole | :middle_and_tail | :tail
  }

  Int(@first) <= Int(zone) <= Int(@last)
}

pub fn Portion.overlaps(self, other: Portion) -> Bool {
  claim result == any zone: Zone { @has(zone) and other.has(zone) }

  Int(@first) <= Int(other.last) and Int(other.first) <= Int(@last)
}

// A bone that isn't paired is on the midline. A paired one may be too worn to tell its side.
pub type Side = left | right | unknown | midline

pub fn Bone.can_be(self, side: Side) -> Bool { @is_paired == (side != :midline) }

pub table Maturity | label: Str         | signs: Str                                      | stage: Int? {
  juvenile         | "juvenile"         | "Porous, finely grooved surface. Sutures open." | 0
  subadult         | "subadult"         | "Porous only in patches. Sutures closing."      | 1
  adult            | "adult"            | "Smooth, dense surface. Sutures fused."         | 2
  old_adult        | "old adult"        | "Rough, raised muscle scars. Sutures gone."     | 3
  unknown          | "maturity unknown" | "Too worn, or still in its matrix."             | none
}

expect Portion.head.overlaps(:whole) and Portion.head_and_middle.overlaps(:middle_and_tail)
expect not Portion.head.overlaps(:tail) and not Portion.head.overlaps(:middle_and_tail)
expect Bone.femur.can_be(:unknown) and not Bone.sacrum.can_be(:left)
