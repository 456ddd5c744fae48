import random
import ./rules/crate { Crate }
import ./rules/quarry { linked_jumble }

// The numbers in notes are often a piece's, or a part of one another.
const numbers = [1, 2, 3, 7, 11, 12, 17, 21, 71, 117, 171]
const prefixes: List<Text> = ["", "HC-", "HC ", "Dino.", "Box é"]

// A crate with links, in which most pieces have a note of a prefix and a number.
fn noted_crate(seed: u64) -> Crate {
  var crate = linked_jumble(seed, Size(2 + seed % 20), :usual), rng = random.new(seed)
  for piece in copy crate.pieces {
    if rng.below(5) == 0 { continue }
    note = "{prefixes[rng.below(prefixes.size)]}{numbers[rng.below(numbers.size)]}"
    expect crate.correct(Piece { ..piece, note }) is none
  }

  crate
}

fn number_in(note: Str) -> Int? {
  prefixes.filter_map(it => note.strip_prefix(it)?.to_int()).first()
}

// What No. 1's sheet offers.
fn offered(crate: Crate, bond: Bond, query: Str) -> List<Piece> {
  candidates(crate.pieces[0], bond, query, crate.pieces, crate.links)
}

fn unlinked(crate: Crate) -> List<Piece> {
  crate.pieces[1..].filter(it => not crate.links.any(link => link.pair() == (1, it.number)))
}

fn in_order(pieces: [Piece]) -> List<Piece> { pieces.sorted_by(it => it.number) }

test "a number means its piece, or if it's alone and no piece has it, a note's number" (
  seed: u64,
  bond: Bond,
) {
  crate = noted_crate(seed)
  for number in numbers {
    own = unlinked(crate).filter(it => it.number == number)
    noted = unlinked(crate).filter(it => number_in(it.note) == number)
    for query in ["{number}", " {number} "] {
      expect in_order(offered(crate, bond, query))
        == if crate.get(number) is none { noted } else { own }
    }

    for query in ["No. {number}", "no.{number}", " NO.  {number}, "] {
      expect offered(crate, bond, query) == own
    }

    for query in ["femur No. {number}", "No. {number}, femur"] {
      expect offered(crate, bond, query) == own.filter(it => it.bone == :femur)
    }
  }
}

test "a number never matches a part of a longer one" (seed: u64, bond: Bond) {
  crate = noted_crate(seed)
  for number in numbers {
    expect in_order(offered(crate, bond, "hc-{number}"))
      == unlinked(crate).filter(it => it.note == "HC-{number}")
    expect in_order(offered(crate, bond, "{number} femur")) == unlinked(crate)
      .filter(it => it.bone == :femur and (it.number == number or number_in(it.note) == number))
  }
}

test "the pieces whose note is just what's typed come first" (seed: u64, bond: Bond) {
  crate = noted_crate(seed)
  for piece in unlinked(crate) {
    if piece.note.is_empty() or crate.pieces.any(it => "{it.number}" == piece.note) { continue }
    alike = unlinked(crate).filter(it => it.note == piece.note)
    for query in [piece.note.lower_ascii(), " {piece.note.upper_ascii().replace("é", "É")} "] {
      expect in_order(offered(crate, bond, query)[..alike.size]) == alike
    }
  }
}

test "a word is found in any part of a description or a note, whatever its accents" (
  seed: u64,
  bond: Bond,
) {
  crate = noted_crate(seed)
  expect in_order(offered(crate, bond, "")) == unlinked(crate)
  expect in_order(offered(crate, bond, "EMU c-"))
    == unlinked(crate).filter(it => it.bone == :femur and it.note.starts_with("HC-"))
  expect in_order(offered(crate, bond, "bóx"))
    == unlinked(crate).filter(it => it.note.starts_with("Box"))
}
