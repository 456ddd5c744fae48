// What a crate's pieces show. Every figure and skeleton on the page is drawn from this.
import ./anatomy { Side }
import ./crate { Crate }
import ./grouping { Grouping, fit_one_skeleton, groupings }
import ./sets { Sets }
import ./witnesses { Witnesses }

pub type Findings { pub readonly witnesses: Witnesses, pub readonly groupings: List<Grouping> }
  claim @groupings.size > 0

pub fn examine(crate: Crate) -> Findings {
  claim result.witnesses.sets.are_of(crate)
  claim (result.witnesses.minimum() == 0) == crate.pieces.is_empty()
  claim every grouping in result.groupings {
    grouping.holds_just(result.witnesses.sets.members, crate.allowance) and grouping.keeps_sets()
  }

  // One animal is advised whenever there's any way to fit all the pieces on one skeleton.
  claim every sides: List<Side> {
    if fit_one_skeleton(result.witnesses.sets.members, sides, crate.allowance)
        and not crate.pieces.is_empty() {
      result.verdict() == :one_animal
    }
  }

  sets = Sets(crate)
  witnesses = Witnesses.find(sets)
  Findings { witnesses, groupings: groupings(sets, witnesses.minimum()) }
}

pub fn Findings.sets(self) -> read Sets { @witnesses.sets }

pub fn Findings.minimum(self) -> Size { @witnesses.minimum() }

// This can be more than the minimum, which counts only what pairs of bones prove.
pub fn Findings.animals_drawn(self) -> Size { @groupings[0].animals.size }

pub type Verdict = empty | one_animal | awkward_fit | several

pub fn Findings.verdict(self) -> Verdict {
  // One animal is never advised without a skeleton that holds every piece.
  claim if result == :one_animal { @groupings[0].animals.size == 1 }
  claim never panics
  claim (result == :empty) == @witnesses.members.is_empty()
  claim (result == :several) == (@witnesses.members.size > 1)

  match @minimum() {
    0 => :empty
    1 if @animals_drawn() == 1 => :one_animal
    1 => :awkward_fit
    else => :several
  }
}
