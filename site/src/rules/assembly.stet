// Builds a crate's groupings from what seating.stet proposes. The claims here are proved whatever
// it proposes, so a slip in that search can cost a skeleton, but can't break a rule.
import ./anatomy { Side }
import ./animal { Animal, Placed }
import ./grouping {
  Grouping, fit_in_either_order, fit_one_skeleton, holds_only_members, keep_if_smallest,
  must_stay_apart,
}
import ./piece { are_incompatible }
import ./proportions { Allowance }
import ./seating { Seat }
import ./sets { Sets }
import ./sides { as_one_set, find_sides }

// A few different groupings, all with the fewest animals that the search could manage. `minimum`
// only tells it when to stop.
pub fn groupings(sets: Sets, minimum: Size) -> List<Grouping> {
  claim result.size > 0
  claim every grouping in result {
    grouping.holds_just(sets.members, sets.allowance) and grouping.keeps_sets()
  }

  claim every grouping in result { grouping.is_fully_merged(sets.allowance) }
  claim every sides: List<Side> {
    if fit_one_skeleton(sets.members, sides, sets.allowance) { result[0].animals.size <= 1 }
  }

  // Merging can make one proposal smaller than the rest, or two of them alike.
  var found = List<Grouping>()
  for seats in seating.proposals(sets, minimum) {
    grouping = fully_merged(sets, seats) else continue
    keep_if_smallest(edit found, grouping, it => it.numbers())
  }

  // The search isn't proved, so if all of its proposals are refused, start from the sets alone.
  if found.is_empty() {
    found.push(fully_merged(sets, seating.apart(sets)) else panic("a set alone makes an animal"))
  }

  prove every sides: List<Side> {
    if fit_one_skeleton(sets.members, sides, sets.allowance) { found[0].animals.size <= 1 }
  } by {
    one_skeleton_merges_into_one(found[0], sets, sides)
  }

  found
}

// A piece goes to the animal of the first piece in its set, and to the side of the first that it
// fits, so no seats can part them. It's none if an animal refuses a piece.
fn assemble(sets: Sets, seats: [Seat]) -> Grouping? {
  require seats.size == sets.members.size
  claim if result is some(grouping) {
    grouping.holds_just(sets.members, sets.allowance) and grouping.keeps_sets()
  }

  var animals = Map<Size, Animal>()
  for at, member in sets.members {
    invariant Grouping { animals: animals.values() }.holds_just(sets.members[..at], sets.allowance)
    invariant every home, animal in animals {
      every part in animal.parts {
        sets.members[..at].has(part.member)
          and home == seats[part.member.set].animal
          and part == Placed(part.member, seats[part.member.mended_bone].side)
      }
    }

    home = seats[member.set].animal
    placed = Placed(member, seats[member.mended_bone].side)
    if edit animals.get(home) is some(animal) {
      if not animal.add(placed) { return none }
    } else {
      animals[home] = Animal(placed, sets.allowance)
    }
  }

  Grouping { animals: animals.values() }
}

// Assembles the seats, and puts animals together until no two can be. Each round takes at least one
// animal away, so unlike the search, this never has to give up.
fn fully_merged(sets: Sets, take seats: List<Seat>) -> Grouping? {
  claim if result is some(grouping) {
    grouping.holds_just(sets.members, sets.allowance)
      and grouping.keeps_sets()
      and grouping.is_fully_merged(sets.allowance)
  }

  loop {
    grouping = try assemble(sets, seats)
    if not pair_off(grouping.animals, sets.allowance, edit seats) { return grouping }
  }
}

// Seats as many pairs of animals together as it finds, and returns whether there were any.
fn pair_off(animals: [Animal], allowance: Allowance, edit seats: List<Seat>) -> Bool {
  claim if not result { Grouping { animals }.is_fully_merged(allowance) }

  var paired = Set<Size>()
  for later, b in animals {
    invariant if paired.is_empty() {
      Grouping { animals: animals[..later] }.is_fully_merged(allowance)
    }

    for earlier, a in animals[..later] {
      invariant if paired.is_empty() {
        Grouping { animals: animals[..later] }.is_fully_merged(allowance)
          and every other in animals[..earlier] { must_stay_apart(other, b, allowance) }
      }

      if paired.has(earlier) { continue }
      parts = on_one_skeleton(a, b, allowance) else continue
      home = seats[parts[0].member.set].animal
      for part in parts {
        seats[part.member.set].animal = home
        seats[part.member.mended_bone].side = part.side
      }

      paired.add(earlier)
      paired.add(later)
      break
    }
  }

  not paired.is_empty()
}

// The pieces of both animals, with their unknown sides chosen afresh so that one can hold them all.
fn on_one_skeleton(a: Animal, b: Animal, allowance: Allowance) -> List<Placed>? {
  claim if result is none { must_stay_apart(a, b, allowance) }

  for one in a.parts {
    for other in b.parts {
      if are_incompatible(one.member.counted, other.member.counted, allowance) { return none }
    }
  }

  both = a.parts.map(part => part.member) + b.parts.map(part => part.member)
  sides = try find_sides(as_one_set(both))
  List.filled_by(both.size, at => Placed(both[at], sides[at]))
}

// If all the pieces can go on one skeleton, so can those of any two animals. So however early the
// search gives up, merging leaves just one.
proof fn one_skeleton_merges_into_one(grouping: Grouping, sets: Sets, sides: [Side]) {
  spec members = sets.members

  require grouping.holds_just(members, sets.allowance) and grouping.keeps_sets()
  require grouping.is_fully_merged(sets.allowance)
  require fit_one_skeleton(members, sides, sets.allowance)

  claim grouping.animals.size <= 1

  if grouping.animals.size > 1 {
    (a, b) = (grouping.animals[0], grouping.animals[1])
    both = a.parts.map(part => part.member) + b.parts.map(part => part.member)
    holds_only_members(grouping, members, sets.allowance)
    fit_in_either_order(members, sides, sets.allowance)
    prove every it in both { members.has(it) }
    prove both.all_distinct(it => it)
    pigeonhole_in_range(both, it => members.find(it) else 0, 0, members.size)
    prove fit_one_skeleton(both, both.map(it => sides[members.find(it) else 0]), sets.allowance)
    prove not must_stay_apart(a, b, sets.allowance)
  }
}
