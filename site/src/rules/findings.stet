// What a crate's pieces show. Every figure and skeleton on the page is drawn from this.
import ./crate { Crate }
import ./grouping { Grouping, groupings }
import ./witnesses { Witnesses }

pub data Findings { witnesses: Witnesses, groupings: List<Grouping> }

pub fn examine(crate: Crate) -> Findings {
  claim result.witnesses.allowance == crate.allowance
  claim every witness in result.witnesses.pieces { crate.pieces.has(witness) }
  claim (result.witnesses.minimum() == 0) == crate.pieces.is_empty()
  claim result.groupings.size > 0
  claim every grouping in result.groupings { grouping.holds_just(crate.pieces, crate.allowance) }

  witnesses = Witnesses.find(crate.pieces, crate.allowance)
  Findings { witnesses, groupings: groupings(crate.pieces, crate.allowance, witnesses.minimum()) }
}

pub fn Findings.minimum(self) -> Size { @witnesses.minimum() }

// This can be more than the minimum, which counts only what pairs of bones prove.
pub fn Findings.animals_drawn(self) -> Size { @groupings[0].animals.size }

pub type Verdict = empty | one_animal | awkward_fit | several

pub fn Findings.verdict(self) -> Verdict {
  // One animal is never advised without a skeleton that holds every piece.
  claim if result == :one_animal { @groupings[0].animals.size == 1 }
  claim (result == :several) == (@witnesses.pieces.size > 1)

  match @minimum() {
    0 => :empty
    1 if @animals_drawn() == 1 => :one_animal
    1 => :awkward_fit
    else => :several
  }
}
