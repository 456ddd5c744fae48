// The crate as a list, with a line for each piece.
import csv
import fields
import ../rules/crate { Crate }
import ../rules/grouping { Grouping }
import ../rules/link { Link }
import ../rules/piece { Piece }
import ./words { capitalized }

pub data Line {
  number: Int,
  bone: Text,
  side: Text,
  portion: Text,
  maturity: Text,
  dimension: Text,
  millimeters: Int?,
  animal: Text,
  note: Text,
  links: Text,
}

pub Line is fields.Fields

pub fn lines(crate: Crate, grouping: Grouping) -> List<Line> {
  crate.pieces.map(piece => line(piece, crate.links, grouping))
}

fn line(piece: Piece, links: [Link], grouping: Grouping) -> Line {
  Line {
    number: piece.number,
    bone: capitalized(piece.bone.label),
    side: piece.side.name,
    portion: words.portion_name(piece.bone, piece.portion),
    maturity: if piece.maturity == :unknown { "unknown" } else { piece.maturity.label },
    dimension: match piece.measurement {
      :taken(_) => words.dimension_name(piece)
      :not_yet => "not yet"
      :impossible => "not possible"
    },
    millimeters: if piece.measurement is :taken(millimeters) { millimeters } else { none },
    animal: words.animal_letter(grouping.animal_of(piece.number)),
    note: piece.note,
    links: words.links_of(piece, links),
  }
}

// The byte-order mark tells Excel that this is UTF-8.
pub fn as_csv(all: [Line]) -> Text {
  var out = csv.Writer.for_people(',')
  out.write_row([
    "No.", "Bone", "Side", "Portion", "Maturity", "Measured", "mm", "Proposed animal", "Note",
    "Links",
  ])
  for it in all {
    millimeters = it.millimeters.map(number => "{number}") else ""
    out.write_row([
      "{it.number}",
      it.bone,
      it.side,
      it.portion,
      it.maturity,
      it.dimension,
      millimeters,
      it.animal,
      it.note,
      it.links,
    ])
  }

  "\u{feff}{out.take_text()}"
}
