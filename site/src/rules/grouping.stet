// Ways to share all of a crate's pieces among animals.
import ./anatomy { Side }
import ./animal { Animal, Placed }
import ./clashes { Clashes }
import ./link { Link }
import ./meaning { can_share_a_skeleton, could_be_from }
import ./member { Member }
import ./piece { are_incompatible }
import ./proportions { Allowance }
import ./seating { Seat }
import ./sets { Sets }
import ./sides { as_one_set, find_sides }

pub const max_groupings = 6

const variations_tried = 16

pub data Grouping { animals: List<Animal> }

// Each piece is in the grouping exactly as often as it's in the crate, and nothing else is.
pub spec fn Grouping.holds_just(self, members: [Member], allowance: Allowance) -> Bool {
  (every animal in @animals { animal.allowance == allowance }) and every member: Member {
    @animals.sum(animal => animal.parts.count(part => part.member == member))
      == members.count(other => other == member)
  }
}

// Each set is in one animal, and each bone that fits have mended is on one side.
pub spec fn Grouping.keeps_sets(self) -> Bool {
  every i, one in @animals {
    every j, other in @animals {
      every a in one.parts {
        every b in other.parts {
          (a.member.set != b.member.set or i == j)
            and (a.member.element != b.member.element or a.side == b.side)
        }
      }
    }
  }
}

// The same for one link, by the numbers of its pieces.
pub spec fn Grouping.keeps(self, link: Link) -> Bool {
  every i, one in @animals {
    every j, other in @animals {
      every a in one.parts {
        every b in other.parts {
          if a.member.piece.number == link.first and b.member.piece.number == link.second {
            i == j and (link.bond != :fit or a.side == b.side)
          }
        }
      }
    }
  }
}

pub fn Grouping.animal_of(self, number: Int) -> Size? {
  @animals.find_where(animal => animal.has(number))
}

// The numbers of each animal's pieces.
pub fn Grouping.numbers(self) -> List<List<Int>> {
  @animals.map(animal => animal.parts.map(part => part.member.piece.number))
}

// With the pieces on these sides, no place on the skeleton is filled twice, pieces that fit share a
// side, and nothing clashes.
pub spec fn fit_one_skeleton(members: [Member], sides: [Side], allowance: Allowance) -> Bool {
  sides.size == members.size and every later, b in members {
    could_be_from(b.counted, sides[later]) and every earlier in 0..later {
      can_share_a_skeleton(members[earlier], sides[earlier], b, sides[later])
        and not are_incompatible(members[earlier].counted, b.counted, allowance)
    }
  }
}

// No two of its animals could be put together as one, whichever way the unknown sides are chosen.
pub spec fn Grouping.is_tight(self, allowance: Allowance) -> Bool {
  every later, b in @animals {
    every a in @animals[..later] { must_stay_apart(a, b, allowance) }
  }
}

spec fn must_stay_apart(a: Animal, b: Animal, allowance: Allowance) -> Bool {
  both = a.parts.map(part => part.member) + b.parts.map(part => part.member)
  every sides: List<Side> { not fit_one_skeleton(both, sides, allowance) }
}

// A piece goes to the animal of the first piece in its set, and to the side of the first that it
// fits, so no seats can part them. It's none if an animal refuses a piece.
fn assemble(sets: Sets, seats: [Seat]) -> Grouping? {
  require seats.size == sets.members.size
  spec is_one_animal = every seat in seats { seat.animal == 0 }
  spec is_one_skeleton =
    is_one_animal and fit_one_skeleton(sets.members, seats.map(seat => seat.side), sets.allowance)
  claim if result is some(grouping) {
    grouping.holds_just(sets.members, sets.allowance) and grouping.keeps_sets()
  }

  claim if is_one_animal and result is some(grouping) { grouping.animals.size <= 1 }
  claim if is_one_skeleton { result is not none }

  // With the pieces that fit on one side, the first one's side is each one's own.
  prove every at, member in sets.members {
    if is_one_skeleton { seats[member.element].side == seats[at].side }
  }

  var animals = Map<Size, Animal>()
  for at, member in sets.members {
    invariant Grouping { animals: animals.values() }.holds_just(sets.members[..at], sets.allowance)
    invariant every home, animal in animals {
      every part in animal.parts {
        sets.members[..at].has(part.member)
          and home == seats[part.member.set].animal
          and part == Placed(part.member, seats[part.member.element].side)
      }
    }

    invariant if is_one_animal { animals.size == min(at, 1) and animals.has(0) == (at > 0) }
    invariant if is_one_skeleton and animals.get(0) is some(animal) {
      animal.parts.size == at and every index, part in animal.parts {
        part.member == sets.members[index] and part.side == seats[index].side
      }
    }

    home = seats[member.set].animal
    placed = Placed(member, seats[member.element].side)
    if edit animals.get(home) is some(animal) {
      if not animal.add(placed) { return none }
    } else {
      animals[home] = Animal(placed, sets.allowance)
    }
  }

  Grouping { animals: animals.values() }
}

// All the pieces in one animal, or none if that can't be done.
fn as_one_animal(sets: Sets) -> Grouping? {
  claim match result {
    some(grouping) => grouping.holds_just(sets.members, sets.allowance)
      and grouping.keeps_sets()
      and grouping.animals.size <= 1
    none => every sides: List<Side> { not fit_one_skeleton(sets.members, sides, sets.allowance) }
  }

  sides = try find_sides(as_one_set(sets.members))
  assemble(sets, sides.map(side => Seat { animal: 0, side }))
}

// A few different groupings, all with the fewest animals that the search could manage. `minimum`
// only tells it when to stop.
pub fn groupings(sets: Sets, minimum: Size) -> List<Grouping> {
  claim result.size > 0
  claim every grouping in result {
    grouping.holds_just(sets.members, sets.allowance) and grouping.keeps_sets()
  }

  claim every grouping in result { grouping.is_tight(sets.allowance) }
  claim every sides: List<Side> {
    if fit_one_skeleton(sets.members, sides, sets.allowance) { result[0].animals.size <= 1 }
  }

  var found = seatings(sets, minimum).filter_map(seats => tightened(sets, seats))
  if found.is_empty() {
    found.push(tightened(sets, apart(sets)) else panic("a set alone makes an animal"))
  }

  found = smallest(found)

  // The search may give up, so it isn't trusted to say that one skeleton won't do.
  if found[0].animals.size > 1 and as_one_animal(sets) is some(one) { return [one] }
  found
}

// Assembles the seats, and puts animals together until no two can be. Each round takes at least one
// animal away, so unlike the search, this never has to give up.
fn tightened(sets: Sets, take seats: List<Seat>) -> Grouping? {
  claim if result is some(grouping) {
    grouping.holds_just(sets.members, sets.allowance)
      and grouping.keeps_sets()
      and grouping.is_tight(sets.allowance)
  }

  loop {
    grouping = try assemble(sets, seats)
    if not pair_off(grouping.animals, sets.allowance, edit seats) { return grouping }
  }
}

// Seats as many pairs of animals together as it finds, and returns whether there were any.
fn pair_off(animals: [Animal], allowance: Allowance, edit seats: List<Seat>) -> Bool {
  claim if not result { Grouping { animals }.is_tight(allowance) }

  var paired = Set<Size>()
  for later, b in animals {
    invariant if paired.is_empty() { Grouping { animals: animals[..later] }.is_tight(allowance) }

    for earlier, a in animals[..later] {
      invariant if paired.is_empty() {
        Grouping { animals: animals[..later] }.is_tight(allowance)
          and every other in animals[..earlier] { must_stay_apart(other, b, allowance) }
      }

      if paired.has(earlier) { continue }
      parts = on_one_skeleton(a, b, allowance) else continue
      home = seats[parts[0].member.set].animal
      for part in parts {
        seats[part.member.set].animal = home
        seats[part.member.element].side = part.side
      }

      paired.add(earlier)
      paired.add(later)
      break
    }
  }

  not paired.is_empty()
}

// The pieces of both animals, with their unknown sides chosen afresh so that one can hold them all.
fn on_one_skeleton(a: Animal, b: Animal, allowance: Allowance) -> List<Placed>? {
  claim if result is none { must_stay_apart(a, b, allowance) }

  for one in a.parts {
    for other in b.parts {
      if are_incompatible(one.member.counted, other.member.counted, allowance) { return none }
    }
  }

  both = a.parts.map(part => part.member) + b.parts.map(part => part.member)
  sides = try find_sides(as_one_set(both))
  List.filled_by(both.size, at => Placed(both[at], sides[at]))
}

// Those with the fewest animals, each once. Putting animals together can make two groupings alike.
fn smallest(found: [Grouping]) -> List<Grouping> {
  require found.size > 0
  claim result.size > 0 and every grouping in result { found.has(grouping) }

  var kept: List<Grouping> = [found[0]]
  for grouping in found[1..] {
    if grouping.animals.size < kept[0].animals.size {
      kept = [grouping]
    } else if grouping.animals.size == kept[0].animals.size
        and not kept.any(other => other.numbers() == grouping.numbers()) {
      kept.push(grouping)
    }
  }

  kept
}

// Each set in an animal of its own, which takes no search.
fn apart(sets: Sets) -> List<Seat> {
  sides = find_sides(sets.members) else panic("the crate refuses a set that no skeleton can hold")
  List.filled_by(sides.size, at => Seat { animal: sets.members[at].set, side: sides[at] })
}

fn seatings(sets: Sets, minimum: Size) -> List<List<Seat>> {
  claim result.size > 0

  clashes = Clashes(sets)
  first = tightest_seating(sets, clashes, minimum)
  animals = count_animals(first)
  var found: List<List<Seat>> = [first]
  for variation in 1..=variations_tried {
    if found.size == max_groupings { break }
    seats = seating.seat_all(sets.members, clashes, animals, u64(variation)) else break

    // A variation can get by with fewer animals, where the first search had given up on that.
    if count_animals(seats) < count_animals(found[0]) { found.clear() }
    is_as_tight = found.all(other => count_animals(other) == count_animals(seats))
    if is_as_tight and not found.any(other => owners(other) == owners(seats)) { found.push(seats) }
  }

  found
}

// Starts with room for everything, and takes an animal away until the pieces no longer fit.
fn tightest_seating(sets: Sets, clashes: Clashes, minimum: Size) -> List<Seat> {
  members = sets.members
  var best = seating.seat_all(members, clashes, members.size) else seating.renumbered(apart(sets))
  while count_animals(best) > minimum {
    best = seating.seat_all(members, clashes, count_animals(best) - 1) else break
  }

  best
}

fn owners(seats: [Seat]) -> List<Size> { seats.map(seat => seat.animal) }

fn count_animals(seats: [Seat]) -> Size { Set.of(owners(seats)).size }
