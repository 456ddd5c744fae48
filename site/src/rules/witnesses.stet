// The least number of animals in a crate, and the pieces that prove it.
import ./clashes { Clashes }
import ./piece { Piece, are_incompatible }
import ./proportions { Allowance }
import ./witness_search

// The minimum is nothing but the size of this list, so it can't be stated without its evidence.
pub type Witnesses { pub readonly pieces: List<Piece>, pub readonly allowance: Allowance }
  claim @pieces.all_distinct(piece => piece.number)
  claim every i in 0..@pieces.size {
    every j in 0..@pieces.size {
      i == j or are_incompatible(@pieces[i], @pieces[j], @allowance)
    }
  }

pub fn Witnesses.minimum(self) -> Size { @pieces.size }

pub fn Witnesses.find(pieces: [Piece], allowance: Allowance) -> Witnesses {
  claim result.allowance == allowance
  claim every witness in result.pieces { pieces.has(witness) }
  claim (result.minimum() == 0) == pieces.is_empty()

  var witnesses = Witnesses { pieces: [], allowance }
  for position in witness_search.largest_clashing_set(Clashes(pieces, allowance)) {
    witnesses.offer(pieces[position])
  }

  // A search that was cut short may have left out a piece that belongs.
  for piece in pieces { witnesses.offer(piece) }
  witnesses
}

// Takes the piece only if it clashes with every witness so far.
fn Witnesses.offer(edit self, piece: Piece) {
  allowance = @allowance
  if @pieces.all(
    other => other.number != piece.number and are_incompatible(other, piece, allowance)
  ) {
    @pieces.push(piece)
  }
}

// However the witnesses are shared among some animals, if no animal gets two that clash, there are
// at least as many animals as the minimum says.
pub proof fn fewer_animals_cannot_do(witnesses: Witnesses, owner: fn(Piece) -> Int, animals: Size) {
  require every piece in witnesses.pieces { 0 <= owner(piece) < animals }
  require every a in witnesses.pieces {
    every b in witnesses.pieces {
      if a.number != b.number and owner(a) == owner(b) {
        not are_incompatible(a, b, witnesses.allowance)
      }
    }
  }

  claim animals >= witnesses.minimum()

  pigeonhole_in_range(witnesses.pieces, owner, 0, animals)
}
