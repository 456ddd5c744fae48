// Looks for ways to share pieces among a given number of animals, by backtracking. Nothing here is
// proved, since grouping.stet checks each piece as it goes into its animal.
import random
import ./anatomy { Side }
import ./animal { Placed }
import ./clashes { Clashes }
import ./piece { Piece }

// A search gives up after this many wrong turns, so that the page can't hang.
const max_wrong_turns = 1000

// Where one piece goes. The side matters only for a piece whose own side is unknown.
pub data Seat { animal: Size, side: Side }

type Search {
  pieces: [Piece],
  clashes: read Clashes,
  seats: List<Seat?>,
  // For each piece, the seats that don't conflict with any piece that's already seated.
  open: List<List<Seat>>,
  wrong_turns: Int = 0,
}

// Gives each piece a seat, or returns none if no way was found. With variation 0 the first animals
// are filled first, and each other number tries the seats in a different order.
pub fn seat_all(
  pieces: [Piece],
  clashes: Clashes,
  animals: Size,
  variation: u64 = 0,
) -> List<Seat>? {
  var rng = random.new(variation)
  var open = pieces.map(piece => all_seats(piece, animals))
  if variation > 0 {
    for edit seats in open { rng.shuffle(edit seats) }
  }

  var search = Search { pieces, clashes, seats: List.filled(pieces.size, none), open }
  if not search.seat_the_rest(0) { return none }
  renumbered(search.seats.filter_map(seat => seat))
}

fn all_seats(piece: Piece, animals: Size) -> List<Seat> {
  var seats = List<Seat>()
  for animal in 0..animals {
    seats.push(Seat { animal, side: :left })
    if piece.side == :unknown { seats.push(Seat { animal, side: :right }) }
  }

  seats
}

fn Search.seat_the_rest(edit self, animals_begun: Size) -> Bool {
  position = @hardest_piece() else return true
  for seat in @seats_to_try(position) {
    // Empty animals are all alike, so only the first of them is tried.
    if seat.animal > animals_begun { continue }

    @seats[position] = seat
    closed = @close_conflicts(position, seat)
    if @seat_the_rest(max(animals_begun, seat.animal + 1)) { return true }

    for (other, index, reopened) in reverse closed { @open[other].insert(index, reopened) }
    @seats[position] = none
    @wrong_turns += 1
    if @wrong_turns > max_wrong_turns { return false }
  }

  false
}

// Seats beside another part of the same bone come first, since that's the likeliest place.
fn Search.seats_to_try(self, position: Size) -> List<Seat> {
  piece = @pieces[position]
  var begun = List<(Size, Side)>()
  for other, taken in @seats {
    if taken is some(seat) and @pieces[other].bone == piece.bone {
      begun.push((seat.animal, Placed(@pieces[other], seat.side).side))
    }
  }

  @open[position].sorted_by(seat => not begun.has((seat.animal, Placed(piece, seat.side).side)))
}

// The unseated piece with the fewest seats left, since a dead end is cheapest if it's met early.
fn Search.hardest_piece(self) -> Size? {
  var hardest: Size? = none, least = (Int.max_value(), 0)
  for position, seat in @seats {
    if seat is not none { continue }
    freedom = (Int(@open[position].size), -@clashes.count_for(position))
    if freedom < least { (hardest, least) = (position, freedom) }
  }

  hardest
}

// Closes the seats that this one rules out. Returns whose each was, and where it was in their list.
fn Search.close_conflicts(edit self, position: Size, taken: Seat) -> List<(Size, Size, Seat)> {
  var closed = List<(Size, Size, Seat)>()
  for other in 0..@pieces.size {
    is_rival = @clashes.between(position, other) or @pieces[other].bone == @pieces[position].bone
    if @seats[other] is not none or not is_rival { continue }
    for index in reverse 0..@open[other].size {
      if @conflict(position, taken, other, @open[other][index]) {
        closed.push((other, index, @open[other].remove(index)))
      }
    }
  }

  closed
}

fn Search.conflict(self, a: Size, a_seat: Seat, b: Size, b_seat: Seat) -> Bool {
  if a_seat.animal != b_seat.animal { return false }
  @clashes.between(a, b)
    or Placed(@pieces[a], a_seat.side).collides_with(Placed(@pieces[b], b_seat.side))
}

// Numbers the animals in the order of their first pieces, so that one grouping has one spelling.
fn renumbered(seats: [Seat]) -> List<Seat> {
  var numbers = Map<Size, Size>(), result = List<Seat>()
  for seat in seats {
    next = numbers.size
    result.push(Seat { ..seat, animal: numbers.get_or_insert(seat.animal, next) })
  }

  result
}
