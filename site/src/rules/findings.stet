// What a crate's pieces show. Every figure and skeleton on the page is drawn from this.
import ./anatomy { Side }
import ./crate { Crate }
import ./grouping { Grouping, groupings }
import ./one_skeleton { fit_one_skeleton }
import ./witnesses { Witnesses }

pub type Findings { pub readonly witnesses: Witnesses, pub readonly groupings: List<Grouping> }
  claim @groupings.size > 0

pub fn examine(crate: Crate) -> Findings {
  claim result.witnesses.allowance == crate.allowance
  claim every witness in result.witnesses.pieces { crate.pieces.has(witness) }
  claim (result.witnesses.minimum() == 0) == crate.pieces.is_empty()
  claim every grouping in result.groupings { grouping.holds_just(crate.pieces, crate.allowance) }

  // One animal is advised whenever there's any way to fit all the pieces on one skeleton.
  claim every sides: List<Side> {
    if fit_one_skeleton(crate.pieces, sides, crate.allowance) and not crate.pieces.is_empty() {
      result.verdict() == :one_animal
    }
  }

  witnesses = Witnesses.find(crate.pieces, crate.allowance)
  Findings { witnesses, groupings: groupings(crate.pieces, crate.allowance, witnesses.minimum()) }
}

pub fn Findings.minimum(self) -> Size { @witnesses.minimum() }

// This can be more than the minimum, which counts only what pairs of bones prove.
pub fn Findings.animals_drawn(self) -> Size { @groupings[0].animals.size }

pub type Verdict = empty | one_animal | awkward_fit | several

pub fn Findings.verdict(self) -> Verdict {
  // One animal is never advised without a skeleton that holds every piece.
  claim if result == :one_animal { @groupings[0].animals.size == 1 }
  claim never panics
  claim (result == :empty) == @witnesses.pieces.is_empty()
  claim (result == :several) == (@witnesses.pieces.size > 1)

  match @minimum() {
    0 => :empty
    1 if @animals_drawn() == 1 => :one_animal
    1 => :awkward_fit
    else => :several
  }
}
