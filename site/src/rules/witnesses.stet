// The least number of animals in a crate, and the pieces that prove it.
import ./clashes { Clashes }
import ./meaning { clash_through_sets }
import ./member { Member }
import ./piece { are_incompatible }
import ./sets { Sets }
import ./witness_search

// The minimum is nothing but the size of this list, so it can't be stated without its evidence.
pub type Witnesses { pub readonly members: List<Member>, pub readonly sets: Sets }
  claim every witness in @members { @sets.members.has(witness) }
  claim @members.all_distinct(witness => witness.piece.number)
  claim every i, a in @members {
    every j, b in @members {
      i == j or clash_through_sets(a, b, @sets.members, @sets.allowance)
    }
  }

pub fn Witnesses.minimum(self) -> Size { @members.size }

// The first pairs of witnesses, up to a limit. Each pair clashes.
pub fn Witnesses.pairs(self, limit: Int = Int.max_value()) -> List<(Member, Member)> {
  var found = List<(Member, Member)>()
  for index, one in @members {
    for other in @members[index + 1..] {
      if found.size == limit { return found }
      found.push((one, other))
    }
  }

  found
}

pub fn Witnesses.find(sets: Sets) -> Witnesses {
  claim identical(result.sets, sets)
  claim (result.minimum() == 0) == sets.members.is_empty()

  // The pieces of a set all clash with the same others, so the search needs just one of them.
  leaders = Set.of(sets.members.map(member => member.set)).keys()
  chosen = witness_search.largest_clique(Clashes(sets), leaders)

  var witnesses = Witnesses { members: [], sets }
  for member in plainest(chosen, sets) { witnesses.offer(member) }

  // A search that was cut short may have left out a piece that belongs.
  for member in sets.members { witnesses.offer(member) }
  witnesses
}

// From each of these sets, the piece that clashes with the most of the others by itself, since that
// evidence is the easiest to check.
fn plainest(chosen: [Size], sets: Sets) -> List<Member> {
  claim every member in result { sets.members.has(member) }

  var kept = sets.members.filter(member => chosen.has(member.set))
  for set in chosen {
    choices = kept.filter(member => member.set == set)
    if choices.size == 1 { continue }
    best = choices.min_by(
      member => -kept.count(
        other => are_incompatible(member.counted, other.counted, sets.allowance)
      )
    )
    kept.retain(member => member.set != set or member == best)
  }

  kept
}

// Takes the piece only if it clashes with every witness so far.
fn Witnesses.offer(edit self, member: Member) {
  proved require @sets.members.has(member)

  if @members.all(other => @sets.clash(other, member)) { @members.push(member) }
}

// However the witnesses are shared among some animals, if no animal gets two that clash, there are
// at least as many animals as the minimum says.
pub proof fn fewer_animals_cannot_do(witnesses: Witnesses, owner: fn(Int) -> Int, animals: Size) {
  spec sets = witnesses.sets

  require every it in witnesses.members { 0 <= owner(it.piece.number) < animals }
  require every a in witnesses.members {
    every b in witnesses.members {
      if owner(a.piece.number) == owner(b.piece.number) {
        not clash_through_sets(a, b, sets.members, sets.allowance)
      }
    }
  }

  claim animals >= witnesses.minimum()

  pigeonhole_in_range(witnesses.members, it => owner(it.piece.number), 0, animals)
}
