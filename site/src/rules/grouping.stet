// Ways to share all of a crate's pieces among animals.
import ./anatomy { Side }
import ./animal { Animal, Placed }
import ./clashes { Clashes }
import ./one_skeleton { fit_one_skeleton }
import ./piece { Piece }
import ./proportions { Allowance }
import ./seating { Seat }

pub const max_groupings = 6

const variations_tried = 16

pub data Grouping { animals: List<Animal> }

// Each piece is in the grouping exactly as often as it's in the crate, and nothing else is.
pub spec fn Grouping.holds_just(self, pieces: [Piece], allowance: Allowance) -> Bool {
  (every animal in @animals { animal.allowance == allowance }) and every piece: Piece {
    @animals.sum(animal => animal.parts.count(part => part.piece == piece))
      == pieces.count(other => other == piece)
  }
}

pub fn Grouping.animal_of(self, number: Int) -> Size? {
  @animals.find_where(animal => animal.has(number))
}

// Follows the seats where the animal accepts the piece, and otherwise begins another animal.
fn assemble(pieces: [Piece], seats: [Seat], allowance: Allowance) -> Grouping {
  require seats.size == pieces.size
  spec is_one_skeleton = (every seat in seats { seat.animal == 0 })
    and fit_one_skeleton(pieces, seats.map(seat => seat.side), allowance)
  claim result.holds_just(pieces, allowance)
  claim if is_one_skeleton { result.animals.size <= 1 }

  var animals = List<Animal>()
  for at, piece in pieces {
    invariant Grouping { animals }.holds_just(pieces[..at], allowance)
    invariant if is_one_skeleton {
      animals.size == min(at, 1) and every animal in animals {
        animal.parts.size == at and every index, part in animal.parts {
          part.piece == pieces[index] and part.side == seats[index].side
        }
      }
    }

    seat = seats[at]
    placed = Placed(piece, seat.side)
    is_placed = seat.animal < animals.size and animals[seat.animal].add(placed)
    if not is_placed { animals.push(Animal(placed, allowance)) }
  }

  Grouping { animals }
}

// All the pieces in one animal, or none if that can't be done.
fn as_one_animal(pieces: [Piece], allowance: Allowance) -> Grouping? {
  claim match result {
    some(grouping) => grouping.holds_just(pieces, allowance) and grouping.animals.size <= 1
    none => every sides: List<Side> { not fit_one_skeleton(pieces, sides, allowance) }
  }

  sides = try one_skeleton.find_sides(pieces, allowance)
  assemble(pieces, sides.map(side => Seat { animal: 0, side }), allowance)
}

// A few different groupings, all with the fewest animals that the search could manage. `minimum`
// only tells it when to stop.
pub fn groupings(pieces: [Piece], allowance: Allowance, minimum: Size) -> List<Grouping> {
  claim result.size > 0
  claim every grouping in result { grouping.holds_just(pieces, allowance) }
  claim every sides: List<Side> {
    if fit_one_skeleton(pieces, sides, allowance) { result[0].animals.size <= 1 }
  }

  var found = List<Grouping>()
  for seats in seatings(pieces, allowance, minimum) {
    found.push(assemble(pieces, seats, allowance))
  }

  // The search may give up, so it isn't trusted to say that one skeleton won't do.
  if found[0].animals.size > 1 and as_one_animal(pieces, allowance) is some(one) { return [one] }
  found
}

fn seatings(pieces: [Piece], allowance: Allowance, minimum: Size) -> List<List<Seat>> {
  claim result.size > 0

  clashes = Clashes(pieces, allowance)
  first = tightest_seating(pieces, clashes, minimum)
  animals = count_animals(first)
  var found: List<List<Seat>> = [first]
  for variation in 1..=variations_tried {
    if found.size == max_groupings { break }
    seats = seating.seat_all(pieces, clashes, animals, u64(variation)) else break

    // A variation can get by with fewer animals, where the first search had given up on that.
    if count_animals(seats) < count_animals(found[0]) { found.clear() }
    is_as_tight = found.all(other => count_animals(other) == count_animals(seats))
    if is_as_tight and not found.any(other => owners(other) == owners(seats)) { found.push(seats) }
  }

  found
}

// Starts with room for everything, and takes an animal away until the pieces no longer fit.
fn tightest_seating(pieces: [Piece], clashes: Clashes, minimum: Size) -> List<Seat> {
  var best = seating.seat_all(pieces, clashes, pieces.size)
    else panic("each piece could have its own animal")
  while count_animals(best) > minimum {
    best = seating.seat_all(pieces, clashes, count_animals(best) - 1) else break
  }

  best
}

fn owners(seats: [Seat]) -> List<Size> { seats.map(seat => seat.animal) }

fn count_animals(seats: [Seat]) -> Size { Set.of(owners(seats)).size }
