// What a crate's pieces show. Every figure and skeleton on the page is drawn from this.
import ./anatomy { Side }
import ./assembly { groupings }
import ./crate { Crate }
import ./grouping {
  Grouping, fit_in_either_order, fit_one_skeleton, holds_only_members, pieces_need_an_animal,
}
import ./link { Link, fits, links_connect }
import ./meaning { clash_through_sets }
import ./sets { Sets }
import ./witnesses { Witnesses }

pub type Findings { pub readonly witnesses: Witnesses, pub readonly groupings: List<Grouping> }
  claim @groupings.size > 0

pub fn examine(crate: Crate) -> Findings {
  claim result.witnesses.sets.are_of(crate)
  claim (result.witnesses.minimum() == 0) == crate.pieces.is_empty()
  claim every grouping in result.groupings {
    grouping.holds_just(result.witnesses.sets.members, crate.allowance) and grouping.keeps_sets()
  }

  claim every grouping in result.groupings { grouping.is_fully_merged(crate.allowance) }

  // One animal is advised whenever there's any way to fit all the pieces on one skeleton.
  claim every sides: List<Side> {
    if fit_one_skeleton(result.witnesses.sets.members, sides, crate.allowance)
        and not crate.pieces.is_empty() {
      result.verdict() == :one_animal
    }
  }

  sets = Sets(crate)
  witnesses = Witnesses.find(sets)

  prove every sides: List<Side> {
    if fit_one_skeleton(sets.members, sides, crate.allowance) { witnesses.minimum() <= 1 }
  } by {
    one_skeleton_has_one_witness(witnesses, sides)
  }

  found = groupings(sets, witnesses.minimum())
  proof pieces_need_an_animal(found[0], sets.members, crate.allowance)
  Findings { witnesses, groupings: found }
}

// No two pieces of one skeleton clash, so their sets don't either.
proof fn one_skeleton_has_one_witness(witnesses: Witnesses, sides: [Side]) {
  spec sets = witnesses.sets

  require fit_one_skeleton(sets.members, sides, sets.allowance)

  claim witnesses.minimum() <= 1

  fit_in_either_order(sets.members, sides, sets.allowance)
  if witnesses.members.size > 1 {
    prove clash_through_sets(
      witnesses.members[0],
      witnesses.members[1],
      sets.members,
      sets.allowance,
    )
  }
}

pub fn Findings.sets(self) -> read Sets { @witnesses.sets }

pub fn Findings.minimum(self) -> Size { @witnesses.minimum() }

// This can be more than the minimum, which counts only what pairs of bones prove.
pub fn Findings.animals_drawn(self) -> Size { @groupings[0].animals.size }

pub type Verdict = empty | one_animal | awkward_fit | several

pub fn Findings.verdict(self) -> Verdict {
  // One animal is never advised without a skeleton that holds every piece.
  claim if result == :one_animal { @groupings[0].animals.size == 1 }
  claim never panics
  claim (result == :empty) == @witnesses.members.is_empty()
  claim (result == :several) == (@witnesses.members.size > 1)

  match @minimum() {
    0 => :empty
    1 if @animals_drawn() == 1 => :one_animal
    1 => :awkward_fit
    else => :several
  }
}

// In every grouping, linked pieces are in one animal, and pieces that fit are on one side.
pub proof fn links_are_kept(crate: Crate, link: Link) {
  require crate.links.has(link)
  claim if examine(crate) returns findings {
    every grouping in findings.groupings { grouping.keeps(link) }
  }

  links_connect(crate.links)
  links_connect(fits(crate.links))
  if examine(crate) returns findings {
    prove every grouping in findings.groupings {
      every animal in grouping.animals {
        every part in animal.parts { findings.witnesses.sets.members.has(part.member) }
      }
    } by {
      holds_only_members(grouping, findings.witnesses.sets.members, crate.allowance)
    }
  }
}
