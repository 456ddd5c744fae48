// The names and short phrases for pieces, links, sizes and animals, which the other files here put
// into sentences.
import ../rules/anatomy { Bone, Maturity, Portion, Zone }
import ../rules/animal { Animal }
import ../rules/link { Bond, Link }
import ../rules/piece { Clash, Piece }
import ../rules/proportions { Allowance, Dimension, Lengths }

pub fn capitalized(text: Str) -> Text { text[..1].upper_ascii() + text[1..] }

// Joins names as in "a, b and c".
pub fn listed(names: [Text]) -> Text {
  last = names.last() else return ""
  if names.size == 1 { last } else { "{names[..names.size - 1].join(", ")} and {last}" }
}

// The letters run from A to Z, and then from AA.
pub fn animal_letter(index: Int) -> Text {
  letter = "{Char(u8(65 + index % 26))}"
  if index < 26 { letter } else { animal_letter(index / 26 - 1) + letter }
}

pub fn animal_name(index: Int) -> Text { "Animal {animal_letter(index)}" }

pub fn tag(piece: Piece) -> Text { number_tag(piece.number) }

pub fn number_tag(number: Int) -> Text { "No. {number}" }

pub fn bone_name(piece: Piece) -> Text {
  match piece.side {
    :left | :right => "{piece.side.name} {piece.bone.label}"
    :unknown => "{piece.bone.label} of unknown side"
    :midline => piece.bone.label
  }
}

pub fn portion_name(bone: Bone, portion: Portion) -> Text {
  match portion {
    :whole => "whole"
    :head | :middle | :tail => bone.zone_name(portion.first)
    :head_and_middle => "{bone.head} and {bone.middle}"
    :middle_and_tail => "{bone.middle} and {bone.tail}"
  }
}

// The thirds that both pieces have, such as "shaft and knee end".
pub fn shared_thirds(a: Piece, b: Piece) -> Text {
  zones = Zone.all.filter(zone => a.portion.has(zone) and b.portion.has(zone))
  listed(zones.map(zone => Text(a.bone.zone_name(zone))))
}

pub fn piece_name(piece: Piece) -> Text {
  if piece.portion == :whole { return bone_name(piece) }
  "{bone_name(piece)}, {portion_name(piece.bone, piece.portion)}"
}

// Such as "No. 4, left femur, hip end (HC-17)".
pub fn piece_in_full(piece: Piece) -> Text {
  note = if piece.note.is_empty() { "" } else { " ({piece.note})" }
  "{tag(piece)}, {piece_name(piece)}{note}"
}

// Such as "Fits No. 2 and No. 5. Lay articulated with No. 3.", or nothing if it has no links.
pub fn links_of(piece: Piece, links: [Link]) -> Text {
  link_phrases(piece.number, links).map(phrase => phrase.text).join(" ")
}

// Words that have a space on each side. A tag, such as "No. 2,", shouldn't be split between lines.
pub data Phrase { text: Text, is_tag: Bool = false }

pub fn link_phrases(number: Int, links: [Link]) -> List<Phrase> {
  own = links.filter(link => link.has(number))
  var phrases = List<Phrase>()
  for bond in Bond.all {
    others = own.filter(link => link.bond == bond).map(link => link.other_than(number)).sorted()
    if not others.is_empty() { phrases.push(Phrase { text: capitalized(bond.verb) }) }
    for at, other in others {
      remaining = others.size - 1 - at
      mark = match remaining {
        0 => "."
        1 => ""
        else => ","
      }

      phrases.push(Phrase { text: number_tag(other) + mark, is_tag: true })
      if remaining == 1 { phrases.push(Phrase { text: "and" }) }
    }
  }

  phrases
}

pub fn dimension_name(piece: Piece) -> Text {
  match piece.dimension() {
    :length => "full length"
    :width(zone) => "width of the {piece.bone.zone_name(zone)}"
  }
}

pub fn meters(decimeters: Int) -> Text { "{decimeters / 10}.{decimeters % 10}" }

pub fn range(lengths: Lengths) -> Text {
  if lengths.low == lengths.high { return "{meters(lengths.low)} m" }
  "{meters(lengths.low)}–{meters(lengths.high)} m"
}

pub fn size_summary(piece: Piece, allowance: Allowance) -> Text {
  if piece.measurement is :taken(millimeters) and piece.body_lengths(allowance) is some(lengths) {
    return "{capitalized(dimension_name(piece))}: {millimeters} mm. Suits an animal of {range(lengths)}."
  }

  if piece.measurement == :impossible { "It can't be measured." } else { "Not measured yet." }
}

pub fn allowance_summary(allowance: Allowance) -> Text {
  "Allows ±{allowance.for_length}% from a length, and ±{allowance.for_width}% from a width."
}

// Such as "adult, 7.9–9.2 m long".
pub fn animal_summary(animal: Animal) -> Text {
  stages = Maturity.all
    .filter(
      stage => stage != :unknown and animal.parts.any(part => part.member.counted.maturity == stage)
    )
    .map(stage => Text(stage.label))
  maturity = if stages.is_empty() { "maturity unknown" } else { stages.join(" to ") }
  size = if animal.body_lengths() is some(lengths) {
    "{range(lengths)} long"
  } else if animal.parts.any(part => part.member.piece.measurement is :taken(_)) {
    "sizes left out"
  } else {
    "not measured"
  }

  "{maturity}, {size}"
}

expect [0, 25, 26, 27, 52].map(animal_letter) == ["A", "Z", "AA", "AB", "BA"]
expect listed(["a"]) == "a" and listed(["a", "b", "c"]) == "a, b and c"
expect range(Lengths { low: 9, high: 120 }) == "0.9–12.0 m"
