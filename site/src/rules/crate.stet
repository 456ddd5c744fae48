// Everything that has been said about one crate. This is what's saved, in the browser or in a file.
import json { Json }
import ./piece { Measurement, Piece }
import ./proportions { Allowance }

// The searches run again at every answer, and this keeps them quick.
pub const max_pieces = 200

pub type Crate {
  pub name: Text,
  pub allowance: Allowance,
  pub readonly is_practice: Bool,
  pub readonly pieces: List<Piece>,
} where pieces.size <= max_pieces
  claim every later in 0..@pieces.size {
    every earlier in 0..later { @pieces[earlier].number != @pieces[later].number }
  }

pub Crate is Json

pub fn Crate.new(name: Str = "", is_practice: Bool = false) -> Crate {
  Crate { name, allowance: :usual, is_practice, pieces: [] }
}

spec fn Crate.has_settings_of(self, other: Crate) -> Bool {
  @name == other.name and @allowance == other.allowance and @is_practice == other.is_practice
}

pub fn Crate.get(self, number: Int) -> Piece? {
  @pieces.first_where(piece => piece.number == number)
}

pub fn Crate.is_full(self) -> Bool { @pieces.size == max_pieces }

pub fn Crate.next_number(self) -> Int? {
  (@pieces.map(piece => piece.number).max() else 0).checked_add(1)
}

// Gives the piece the next number, and returns that. It's none if there's no room.
pub fn Crate.add(edit self, piece: Piece) -> Int? {
  claim match result {
    some(number) => @pieces == old @pieces + [Piece { ..piece, number }]
    none => identical(self, old self)
  }

  // Only a hand-edited crate can run out of numbers.
  claim (result is none)
    == (old @pieces.size == 200 or any other in old @pieces { other.number == Int.max_value() })
  claim @has_settings_of(old self)

  if @is_full() { return none }
  number = try @next_number()
  @pieces.push(Piece { ..piece, number })
  number
}

// Replaces the piece that has this one's number, if it's still there.
pub fn Crate.correct(edit self, piece: Piece) {
  claim @pieces.size == old @pieces.size and @has_settings_of(old self)
  claim every at, was in old @pieces {
    @pieces[at] == if was.number == piece.number { piece } else { was }
  }

  position = @pieces.find_where(other => other.number == piece.number) else return
  @pieces[position] = piece
}

pub fn Crate.measure(edit self, number: Int, measurement: Measurement) {
  claim @pieces.size == old @pieces.size and @has_settings_of(old self)
  claim every at, was in old @pieces {
    @pieces[at] == if was.number == number { Piece { ..was, measurement } } else { was }
  }

  piece = @get(number) else return
  @correct(Piece { ..piece, measurement })
}

pub fn Crate.remove(edit self, number: Int) {
  claim every piece: Piece {
    @pieces.has(piece) == (old @pieces.has(piece) and piece.number != number)
  }

  claim @has_settings_of(old self)

  position = @pieces.find_where(piece => piece.number == number) else return
  _ = @pieces.remove(position)
}
