// Everything that has been said about one crate. This is what's saved, in the browser or in a file.
import json { Json }
import ./allowed
import ./glue { Hindrance, glued, taken_over }
import ./link { Link, fits }
import ./meaning {
  are_allowed, are_taken_over, connect_alike, is_among, is_glued_from, joins, leave_a_gap,
}
import ./obstacle { Obstacle }
import ./piece { Measurement, Piece }
import ./proportions { Allowance }

// The searches run again at every answer, and this keeps them quick.
pub const max_pieces = 200

pub type Crate {
  pub name: Text,
  pub allowance: Allowance,
  pub readonly is_practice: Bool,
  pub readonly pieces: List<Piece>,
  pub readonly links: List<Link>,
} where pieces.size <= max_pieces
  claim every later in 0..@pieces.size {
    every earlier in 0..later { @pieces[earlier].number != @pieces[later].number }
  }
  claim are_allowed(@pieces, @links)

// A crate as it's saved, which may have been edited by hand. One from before links has none.
pub data Saved {
  name: Text,
  allowance: Allowance,
  is_practice: Bool,
  pieces: List<Piece>,
  links: List<Link> = [],
}

pub Crate is Json

pub Crate is StandIn {
  fn stand_in(self) -> Saved {
    Saved {
      name: @name,
      allowance: @allowance,
      is_practice: @is_practice,
      pieces: @pieces,
      links: @links,
    }
  }

  fn from_stand_in(take saved: Saved) -> Crate? {
    Saved { name, allowance, is_practice, pieces, links } = take saved
    if pieces.size > max_pieces { return none }
    for later, piece in pieces {
      if pieces[..later].any(other => other.number == piece.number) { return none }
    }

    if obstacle.find(pieces, links) is not none { return none }
    Crate { name, allowance, is_practice, pieces, links }
  }
}

pub fn Crate.new(name: Str = "", is_practice: Bool = false) -> Crate {
  Crate { name, allowance: :usual, is_practice, pieces: [], links: [] }
}

spec fn Crate.has_settings_of(self, other: Crate) -> Bool {
  @name == other.name and @allowance == other.allowance and @is_practice == other.is_practice
}

pub fn Crate.get(self, number: Int) -> Piece? {
  @pieces.first_where(piece => piece.number == number)
}

pub fn Crate.is_full(self) -> Bool { @pieces.size == max_pieces }

pub fn Crate.next_number(self) -> Int? {
  (@pieces.map(piece => piece.number).max() else 0).checked_add(1)
}

// Gives the piece the next number, and returns that. It's none if there's no room.
pub fn Crate.add(edit self, piece: Piece) -> Int? {
  claim match result {
    some(number) => @pieces == old @pieces + [Piece { ..piece, number }]
    none => identical(self, old self)
  }

  // Only a hand-edited crate can run out of numbers.
  claim (result is none)
    == (old @pieces.size == 200 or any other in old @pieces { other.number == Int.max_value() })
  claim @has_settings_of(old self) and @links == old @links

  if @is_full() { return none }
  number = try @next_number()
  proof allowed.with_a_new_piece(@pieces, @links, Piece { ..piece, number })
  @pieces.push(Piece { ..piece, number })
  number
}

// Replaces the piece that has this one's number, if it's still there and the links allow it.
pub fn Crate.correct(edit self, piece: Piece) -> Obstacle? {
  claim @pieces.size == old @pieces.size and @has_settings_of(old self) and @links == old @links
  claim every at, was in old @pieces {
    @pieces[at] == if was.number == piece.number and result is none { piece } else { was }
  }

  claim (result is none) == are_allowed(replaced(old @pieces, piece), @links)

  corrected = replaced(@pieces, piece)
  if obstacle.find(corrected, @links) is some(found) { return found }
  @pieces = corrected
  none
}

fn replaced(pieces: [Piece], piece: Piece) -> List<Piece> {
  pieces.map(was => if was.number == piece.number { piece } else { was })
}

// A link outranks the table, so no measurement is refused.
pub fn Crate.measure(edit self, number: Int, measurement: Measurement) {
  claim @pieces.size == old @pieces.size and @has_settings_of(old self) and @links == old @links
  claim every at, was in old @pieces {
    @pieces[at] == if was.number == number { Piece { ..was, measurement } } else { was }
  }

  position = @pieces.find_where(piece => piece.number == number) else return
  @pieces[position].measurement = measurement
}

pub fn Crate.remove(edit self, number: Int) {
  claim every piece: Piece {
    @pieces.has(piece) == (old @pieces.has(piece) and piece.number != number)
  }

  claim every link: Link {
    @links.has(link) == (old @links.has(link) and link.first != number and link.second != number)
  }

  claim @has_settings_of(old self)

  @links.retain(link => not link.has(number))
  proof allowed.with_fewer_links(@pieces, old @links, @links)
  position = @pieces.find_where(piece => piece.number == number) else return
  proof allowed.without_a_piece(@pieces, @links, position)
  _ = @pieces.remove(position)
}

pub fn Crate.link(edit self, link: Link) -> Obstacle? {
  claim (result is none) == are_allowed(@pieces, old @links + [link])
  claim @links == if result is none { old @links + [link] } else { old @links }
  claim @pieces == old @pieces and @has_settings_of(old self)

  links = @links + [link]
  if obstacle.find(@pieces, links) is some(found) { return found }
  @links = links
  none
}

pub fn Crate.unlink(edit self, link: Link) {
  claim every other: Link {
    @links.has(other) == (old @links.has(other) and other != link)
  }

  claim @pieces == old @pieces and @has_settings_of(old self)

  @links.retain(other => other != link)
  proof allowed.with_fewer_links(@pieces, old @links, @links)
}

// Makes one piece of two that fit, under the lower of their numbers.
pub fn Crate.glue(edit self, one: Int, other: Int) -> Hindrance? {
  spec low = min(one, other)
  spec high = max(one, other)

  // It's refused only for want of a fit, or for a gap.
  claim (result == :no_fit)
    == not any link in old @links { link.bond == :fit and joins(link, one, other) }
  claim every a in old @pieces {
    every b in old @pieces {
      if a.number == low and b.number == high and result != :no_fit {
        if leave_a_gap(a, b) {
          result == :gap(a, b)
        } else {
          result is none and any piece in @pieces { is_glued_from(piece, a, b) }
        }
      }
    }
  }

  claim if result is not none { identical(self, old self) }
  claim if result is none {
    not is_among(high, @pieces) and are_taken_over(@links, old @links, low, high)
  }

  // No other piece changes, and no set or mended bone is parted or grows.
  claim every piece: Piece {
    if piece.number != one and piece.number != other {
      @pieces.has(piece) == old @pieces.has(piece)
    }
  }

  claim if result is none {
    connect_alike(@links, old @links, low, high)
      and connect_alike(fits(@links), fits(old @links), low, high)
  }

  claim @has_settings_of(old self)

  (kept, gone) = (min(one, other), max(one, other))
  if not @links.any(link => link.bond == :fit and link.pair() == (kept, gone)) { return :no_fit }

  lower = @pieces.find_where(it => it.number == kept) else panic("a link's pieces are here")
  higher = @pieces.find_where(it => it.number == gone) else panic("a link's pieces are here")
  proof allowed.a_fit_is_one_bone(@pieces, @links, lower, higher)
  piece = glued(@pieces[lower], @pieces[higher]) else return :gap(@pieces[lower], @pieces[higher])
  links = taken_over(@links, kept, gone)
  proof allowed.with_two_glued(@pieces, @links, lower, higher, piece, links)
  @links = links
  @pieces[lower] = piece
  _ = @pieces.remove(higher)
  none
}
