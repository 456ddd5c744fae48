// Builds a crate's groupings from what seating.stet proposes. The claims here are proved whatever
// it proposes, so a slip in that search can cost a skeleton, but can't break a rule.
import ./anatomy { Side }
import ./animal { Animal, Placed }
import ./grouping { Grouping, fit_one_skeleton, keep_if_smallest, must_stay_apart }
import ./piece { are_incompatible }
import ./proportions { Allowance }
import ./seating { Seat }
import ./sets { Sets }
import ./sides { as_one_set, find_sides }

// A few different groupings, all with the fewest animals that the search could manage. `minimum`
// only tells it when to stop.
pub fn groupings(sets: Sets, minimum: Size) -> List<Grouping> {
  claim result.size > 0
  claim every grouping in result {
    grouping.holds_just(sets.members, sets.allowance) and grouping.keeps_sets()
  }

  claim every grouping in result { grouping.is_fully_merged(sets.allowance) }
  claim every sides: List<Side> {
    if fit_one_skeleton(sets.members, sides, sets.allowance) { result[0].animals.size <= 1 }
  }

  // Merging can make one proposal smaller than the rest, or two of them alike.
  var found = List<Grouping>()
  for seats in seating.proposals(sets, minimum) {
    grouping = fully_merged(sets, seats) else continue
    keep_if_smallest(edit found, grouping, it => it.numbers())
  }

  // The search isn't proved, so all that it proposes may be refused. Sets kept apart need no
  // search.
  if found.is_empty() {
    found.push(fully_merged(sets, seating.apart(sets)) else panic("a set alone makes an animal"))
  }

  // The search may give up, so it isn't trusted to say that one skeleton won't do.
  if found[0].animals.size > 1 and as_one_animal(sets) is some(one) { return [one] }
  found
}

// A piece goes to the animal of the first piece in its set, and to the side of the first that it
// fits, so no seats can part them. It's none if an animal refuses a piece.
fn assemble(sets: Sets, seats: [Seat]) -> Grouping? {
  require seats.size == sets.members.size
  spec is_one_animal = every seat in seats { seat.animal == 0 }
  spec is_one_skeleton =
    is_one_animal and fit_one_skeleton(sets.members, seats.map(seat => seat.side), sets.allowance)
  claim if result is some(grouping) {
    grouping.holds_just(sets.members, sets.allowance) and grouping.keeps_sets()
  }

  claim if is_one_animal and result is some(grouping) { grouping.animals.size <= 1 }
  claim if is_one_skeleton { result is not none }

  // With the pieces that fit on one side, the first one's side is each one's own.
  prove every at, member in sets.members {
    if is_one_skeleton { seats[member.element].side == seats[at].side }
  }

  var animals = Map<Size, Animal>()
  for at, member in sets.members {
    invariant Grouping { animals: animals.values() }.holds_just(sets.members[..at], sets.allowance)
    invariant every home, animal in animals {
      every part in animal.parts {
        sets.members[..at].has(part.member)
          and home == seats[part.member.set].animal
          and part == Placed(part.member, seats[part.member.element].side)
      }
    }

    invariant if is_one_animal { animals.size == min(at, 1) and animals.has(0) == (at > 0) }
    invariant if is_one_skeleton and animals.get(0) is some(animal) {
      animal.parts.size == at and every index, part in animal.parts {
        part.member == sets.members[index] and part.side == seats[index].side
      }
    }

    home = seats[member.set].animal
    placed = Placed(member, seats[member.element].side)
    if edit animals.get(home) is some(animal) {
      if not animal.add(placed) { return none }
    } else {
      animals[home] = Animal(placed, sets.allowance)
    }
  }

  Grouping { animals: animals.values() }
}

// All the pieces in one animal, or none if that can't be done.
fn as_one_animal(sets: Sets) -> Grouping? {
  claim match result {
    some(grouping) => grouping.holds_just(sets.members, sets.allowance)
      and grouping.keeps_sets()
      and grouping.animals.size <= 1
    none => every sides: List<Side> { not fit_one_skeleton(sets.members, sides, sets.allowance) }
  }

  sides = try find_sides(as_one_set(sets.members))
  assemble(sets, sides.map(side => Seat { animal: 0, side }))
}

// Assembles the seats, and puts animals together until no two can be. Each round takes at least one
// animal away, so unlike the search, this never has to give up.
fn fully_merged(sets: Sets, take seats: List<Seat>) -> Grouping? {
  claim if result is some(grouping) {
    grouping.holds_just(sets.members, sets.allowance)
      and grouping.keeps_sets()
      and grouping.is_fully_merged(sets.allowance)
  }

  loop {
    grouping = try assemble(sets, seats)
    if not pair_off(grouping.animals, sets.allowance, edit seats) { return grouping }
  }
}

// Seats as many pairs of animals together as it finds, and returns whether there were any.
fn pair_off(animals: [Animal], allowance: Allowance, edit seats: List<Seat>) -> Bool {
  claim if not result { Grouping { animals }.is_fully_merged(allowance) }

  var paired = Set<Size>()
  for later, b in animals {
    invariant if paired.is_empty() {
      Grouping { animals: animals[..later] }.is_fully_merged(allowance)
    }

    for earlier, a in animals[..later] {
      invariant if paired.is_empty() {
        Grouping { animals: animals[..later] }.is_fully_merged(allowance)
          and every other in animals[..earlier] { must_stay_apart(other, b, allowance) }
      }

      if paired.has(earlier) { continue }
      parts = on_one_skeleton(a, b, allowance) else continue
      home = seats[parts[0].member.set].animal
      for part in parts {
        seats[part.member.set].animal = home
        seats[part.member.element].side = part.side
      }

      paired.add(earlier)
      paired.add(later)
      break
    }
  }

  not paired.is_empty()
}

// The pieces of both animals, with their unknown sides chosen afresh so that one can hold them all.
fn on_one_skeleton(a: Animal, b: Animal, allowance: Allowance) -> List<Placed>? {
  claim if result is none { must_stay_apart(a, b, allowance) }

  for one in a.parts {
    for other in b.parts {
      if are_incompatible(one.member.counted, other.member.counted, allowance) { return none }
    }
  }

  both = a.parts.map(part => part.member) + b.parts.map(part => part.member)
  sides = try find_sides(as_one_set(both))
  List.filled_by(both.size, at => Placed(both[at], sides[at]))
}
