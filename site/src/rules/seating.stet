// Looks for ways to share pieces among as few animals as it can, by backtracking. Nothing here is
// proved, since assembly.stet checks each piece as it goes into its animal.
import random
import ./anatomy { Bone, Side }
import ./clashes { Clashes }
import ./grouping { keep_if_smallest }
import ./member { Member }
import ./sets { Sets }
import ./sides { find_sides }

const max_proposals = 6
const variations_tried = 16

// An early mistake may not show until many other bones are seated, and backing up through them all
// takes too long. So after this many wrong turns, the search starts again with what it has learned.
const max_wrong_turns = 20

// It gives up after this many starts, so that the page can't hang.
const max_starts = 100

// Where one piece goes.
pub data Seat { animal: Size, side: Side }

// A few different ways to seat the pieces, all with the fewest animals that the search could
// manage. `minimum` only tells it when to stop.
pub fn proposals(sets: Sets, minimum: Size) -> List<List<Seat>> {
  clashes = Clashes(sets)
  first = with_fewest_animals(sets, clashes, minimum)
  animals = count_animals(first)
  var found: List<List<Seat>> = [first]
  for variation in 1..=variations_tried {
    if found.size == max_proposals { break }
    seats = seat_all(sets.members, clashes, animals, u64(variation)) else break

    // A variation can get by with fewer animals, where the first search had given up on that.
    keep_if_smallest(edit found, seats, by_animal)
  }

  found
}

// Starts with room for everything, and takes an animal away until the pieces no longer fit.
fn with_fewest_animals(sets: Sets, clashes: Clashes, minimum: Size) -> List<Seat> {
  members = sets.members
  var best = seat_all(members, clashes, members.size) else in_order_of_first_pieces(apart(sets))
  while count_animals(best) > minimum {
    best = seat_all(members, clashes, count_animals(best) - 1) else break
  }

  best
}

// Each set in an animal of its own, which takes no search.
pub fn apart(sets: Sets) -> List<Seat> {
  sides = find_sides(sets.members) else panic("the crate refuses a set that no skeleton can hold")
  List.filled_by(sides.size, at => Seat { animal: sets.members[at].set, side: sides[at] })
}

// The positions of each animal's pieces.
fn by_animal(seats: [Seat]) -> List<List<Int>> {
  var animals = Map<Size, List<Int>>()
  for at, seat in seats { animals.get_or_insert(seat.animal, []).push(at) }
  animals.values()
}

fn count_animals(seats: [Seat]) -> Size { by_animal(seats).size }

type Search {
  members: [Member],
  clashes: read Clashes,
  animals: Size,
  shuffler: random.Rng?,
  seats: List<Seat?>,
  // For each piece and each seat, how many of the seated pieces rule that seat out.
  objections: List<Int>,
  // For each piece, how many seats have no objection.
  open_counts: List<Int>,
  // For each animal, how many pieces are seated in it.
  piece_counts: List<Int>,
  // For each piece, how often it has been left with no seat, in this start and the earlier ones.
  dead_ends: List<Int>,
  wrong_turns: Int = 0,
}

// Gives each piece a seat, or returns none if no way was found. With variation 0 the fullest
// animals are tried first, and each other number tries them in a different order.
fn seat_all(members: [Member], clashes: Clashes, animals: Size, variation: u64 = 0) -> List<Seat>? {
  var search = Search {
    members,
    clashes,
    animals,
    shuffler: if variation == 0 { none } else { random.new(variation) },
    seats: List.filled(members.size, none),
    objections: List.filled(members.size * animals * 2, 0),
    open_counts: members.map(member => Int(animals * possible_sides(member).size)),
    piece_counts: List.filled(animals, 0),
    dead_ends: List.filled(members.size, 0),
  }

  for _ in 0..max_starts {
    search.wrong_turns = 0
    if search.seat_the_rest(0) {
      return in_order_of_first_pieces(search.seats.filter_map(seat => seat))
    }

    // A start that ends within its limit has tried every way.
    if search.wrong_turns <= max_wrong_turns { break }
  }

  none
}

const every_side: List<Side> = [:left, :right, :midline]

fn possible_sides(member: Member) -> [Side] {
  match member.counted.side {
    :left => every_side[..1]
    :right => every_side[1..2]
    :unknown => every_side[..2]
    :midline => every_side[2..]
  }
}

fn Search.cell(self, position: Size, seat: Seat) -> Size {
  (position * @animals + seat.animal) * 2 + if seat.side == :right { 1 } else { 0 }
}

fn Search.seat_the_rest(edit self, animals_begun: Size) -> Bool {
  position = @hardest_piece() else return true
  if @open_counts[position] == 0 { @dead_ends[position] += 1 }
  seats = @seats_to_try(position, animals_begun)
  for seat in seats {
    @seats[position] = seat
    @piece_counts[seat.animal] += 1
    @count_objections(position, seat, 1)
    if @seat_the_rest(max(animals_begun, seat.animal + 1)) { return true }

    @count_objections(position, seat, -1)
    @piece_counts[seat.animal] -= 1
    @seats[position] = none

    // A linked piece with one seat only followed its set, and a large set would use up every turn.
    if seats.size > 1 or not @is_linked(position) { @wrong_turns += 1 }
    if @wrong_turns > max_wrong_turns { return false }
  }

  false
}

fn Search.is_linked(self, position: Size) -> Bool {
  @members.count(other => other.set == @members[position].set) > 1
}

// The unseated piece with the fewest seats left, since a dead end is cheapest if it's met early.
// The more dead ends a piece has met, the less its seats count for.
fn Search.hardest_piece(self) -> Size? {
  var hardest: Size? = none, least = (0.0, 0)
  for position, seat in @seats {
    if seat is not none { continue }
    room = F64(@open_counts[position]) / F64(1 + @dead_ends[position])
    freedom = (room, -@clashes.count_for(position))
    if hardest is none or freedom < least { (hardest, least) = (position, freedom) }
  }

  hardest
}

// Seats beside another part of the same bone come first, since that's the likeliest place. Empty
// animals are all alike, so only the first of them is tried, and it comes last.
fn Search.seats_to_try(edit self, position: Size, animals_begun: Size) -> List<Seat> {
  var open = List<Seat>()
  for animal in 0..min(animals_begun + 1, @animals) {
    for side in possible_sides(@members[position]) {
      seat = Seat { animal, side }
      if @objections[@cell(position, seat)] == 0 { open.push(seat) }
    }
  }

  if edit @shuffler is some(rng) {
    rng.shuffle(edit open)
  } else {
    open.sort_by(seat => -@piece_counts[seat.animal])
  }

  beside_same_bone = @seats_holding(@members[position].piece.bone)
  open.sorted_by(seat => (seat.animal == animals_begun, not beside_same_bone.has(seat)))
}

fn Search.seats_holding(self, bone: Bone) -> List<Seat> {
  var found = List<Seat>()
  for position, taken in @seats {
    if taken is some(seat) and @members[position].piece.bone == bone { found.push(seat) }
  }

  found
}

// Adds this piece's objections to the unseated pieces' seats, or with -1 takes them back.
fn Search.count_objections(edit self, position: Size, taken: Seat, change: Int) {
  member = @members[position]
  for other, rival in @members {
    if @seats[other] is not none { continue }
    overlaps =
      rival.piece.bone == member.piece.bone and rival.piece.portion.overlaps(member.piece.portion)
    for side in possible_sides(rival) {
      is_in_the_way = if side == taken.side {
        overlaps
      } else {
        rival.mended_bone == member.mended_bone
      }

      if is_in_the_way or @clashes.between(position, other) {
        @object(other, Seat { ..taken, side }, change)
      }

      if rival.set != member.set { continue }
      for animal in 0..@animals {
        if animal != taken.animal { @object(other, Seat { animal, side }, change) }
      }
    }
  }
}

fn Search.object(edit self, position: Size, seat: Seat, change: Int) {
  cell = @cell(position, seat)
  if @objections[cell] == 0 { @open_counts[position] -= 1 }
  @objections[cell] += change
  if @objections[cell] == 0 { @open_counts[position] += 1 }
}

// Numbers the animals in the order of their first pieces, so that one grouping has one spelling.
fn in_order_of_first_pieces(seats: [Seat]) -> List<Seat> {
  var numbers = Map<Size, Size>(), result = List<Seat>()
  for seat in seats {
    next = numbers.size
    result.push(Seat { ..seat, animal: numbers.get_or_insert(seat.animal, next) })
  }

  result
}
