// A way to share all of a crate's pieces among animals, and what the claims say of one. They're
// built in assembly.stet.
import ./anatomy { Side }
import ./animal { Animal, Placed }
import ./link { Link }
import ./meaning { can_share_a_skeleton, could_be_from }
import ./member { Member }
import ./piece { are_incompatible, clashes_go_both_ways }
import ./proportions { Allowance }

pub data Grouping { animals: List<Animal> }

// Each piece is in the grouping exactly as often as it's in the crate, and nothing else is.
pub spec fn Grouping.holds_just(self, members: [Member], allowance: Allowance) -> Bool {
  (every animal in @animals { animal.allowance == allowance }) and every member: Member {
    @animals.sum(animal => animal.parts.count(part => part.member == member))
      == members.count(other => other == member)
  }
}

pub proof fn holds_only_members(grouping: Grouping, members: [Member], allowance: Allowance) {
  require grouping.holds_just(members, allowance)
  claim every animal in grouping.animals {
    every part in animal.parts { members.has(part.member) }
  }
}

pub proof fn pieces_need_an_animal(grouping: Grouping, members: [Member], allowance: Allowance) {
  require grouping.holds_just(members, allowance)
  claim if members.size > 0 { grouping.animals.size > 0 }

  prove if members.size > 0 { members.count(other => other == members[0]) > 0 }
}

// Each set is in one animal, and each mended bone is on one side.
pub spec fn Grouping.keeps_sets(self) -> Bool {
  every i, one in @animals {
    every j, other in @animals {
      every a in one.parts {
        every b in other.parts {
          (a.member.set != b.member.set or i == j)
            and (a.member.mended_bone != b.member.mended_bone or a.side == b.side)
        }
      }
    }
  }
}

// The same for one link, by the numbers of its pieces.
pub spec fn Grouping.keeps(self, link: Link) -> Bool {
  every i, one in @animals {
    every j, other in @animals {
      every a in one.parts {
        every b in other.parts {
          if a.member.piece.number == link.first and b.member.piece.number == link.second {
            i == j and (link.bond != :fit or a.side == b.side)
          }
        }
      }
    }
  }
}

pub fn Grouping.animal_of(self, number: Int) -> Size {
  @animals.find_where(animal => animal.has(number)) else panic("every piece is in an animal")
}

// The numbers of each animal's pieces.
pub fn Grouping.numbers(self) -> List<List<Int>> {
  @animals.map(animal => animal.parts.map(part => part.member.piece.number))
}

// With the pieces on these sides, no place on the skeleton is filled twice, pieces that fit share a
// side, and nothing clashes.
pub spec fn fit_one_skeleton(members: [Member], sides: [Side], allowance: Allowance) -> Bool {
  sides.size == members.size and every later, b in members {
    could_be_from(b.counted, sides[later]) and every earlier in 0..later {
      can_share_a_skeleton(members[earlier], sides[earlier], b, sides[later])
        and not are_incompatible(members[earlier].counted, b.counted, allowance)
    }
  }
}

// What `fit_one_skeleton` asks of each pair holds whichever of the two comes first.
pub proof fn fit_in_either_order(members: [Member], sides: [Side], allowance: Allowance) {
  require fit_one_skeleton(members, sides, allowance)
  claim every i, a in members {
    every j, b in members {
      i == j
        or (can_share_a_skeleton(a, sides[i], b, sides[j])
          and not are_incompatible(a.counted, b.counted, allowance))
    }
  }
}

// No two of its animals could be put together as one, whichever way the unknown sides are chosen.
pub spec fn Grouping.is_fully_merged(self, allowance: Allowance) -> Bool {
  every later, b in @animals {
    every a in @animals[..later] { must_stay_apart(a, b, allowance) }
  }
}

pub spec fn must_stay_apart(a: Animal, b: Animal, allowance: Allowance) -> Bool {
  both = a.parts.map(part => part.member) + b.parts.map(part => part.member)
  every sides: List<Side> { not fit_one_skeleton(both, sides, allowance) }
}

// Keeps a list to the ways of sharing that have the fewest animals, each once. `animals_of` gives
// each animal's pieces.
pub fn keep_if_smallest<T: Equal + Copy + Owned>(
  edit kept: List<T>,
  take way: T,
  animals_of: fn(T) -> List<List<Int>>,
) {
  claim kept.size > 0 and every it in kept { it == way or (old kept).has(it) }

  animals = animals_of(way)
  rivals = kept.map(it => animals_of(it))
  if rivals.all(rival => rival.size > animals.size) {
    kept = [way]
  } else if rivals.all(rival => rival.size == animals.size and rival != animals) {
    kept.push(way)
  }
}
