// Proofs that the changes which are never refused can't break the rules for links.
import ./anatomy { Side }
import ./crate { max_pieces }
import ./link {
  Link, carries_over, connections_chain, fewer_links_connect_less, fits, links_connect,
}
import ./meaning {
  are_allowed, are_connected, are_parts_of_a_bone, are_taken_over, connect_alike, have_own_pairs,
  is_among, is_glued_from, joins, number_after_gluing, share_a_zone, suit_the_links,
}
import ./piece { Piece }

spec fn some_side(piece: Piece) -> Side {
  if piece.side == :unknown { :left } else { piece.side }
}

pub proof fn with_fewer_links(pieces: [Piece], links: [Link], fewer: [Link]) {
  require are_allowed(pieces, links) and have_own_pairs(fewer)
  require every link in fewer { links.has(link) }
  claim are_allowed(pieces, fewer)

  fewer_links_connect_less(fewer, links)
  fewer_links_connect_less(fits(fewer), fits(links))
}

pub proof fn with_a_new_piece(pieces: [Piece], links: [Link], piece: Piece) {
  require are_allowed(pieces, links) and not is_among(piece.number, pieces)
  require pieces.size < max_pieces
  claim are_allowed(pieces + [piece], links)

  prove every other in pieces {
    not are_connected(links, other.number, piece.number)
      and not are_connected(fits(links), other.number, piece.number)
  } by {
    carries_over(links, number => number == piece.number, other.number, piece.number)
    carries_over(fits(links), number => number == piece.number, other.number, piece.number)
  }

  prove every sides: List<Side> {
    if suit_the_links(sides, pieces, links) {
      suit_the_links(sides + [some_side(piece)], pieces + [piece], links)
    }
  }
}

pub proof fn without_a_piece(pieces: [Piece], links: [Link], at: Size) {
  require are_allowed(pieces, links) and at < pieces.size
  require every link in links { not link.has(pieces[at].number) }

  spec rest = pieces[..at] + pieces[at + 1..]
  claim are_allowed(rest, links)

  prove every sides: List<Side> {
    if suit_the_links(sides, pieces, links) {
      suit_the_links(sides[..at] + sides[at + 1..], rest, links)
    }
  }
}

// Size and maturity never cause a refusal, and nor does a note.
pub proof fn with_the_same_shapes(pieces: [Piece], links: [Link], others: [Piece]) {
  require are_allowed(pieces, links) and others.size == pieces.size
  require every at, it in others {
    was = pieces[at]
    (it.number, it.bone, it.side, it.portion) == (was.number, was.bone, was.side, was.portion)
  }

  claim are_allowed(others, links)
}

pub proof fn a_fit_is_one_bone(pieces: [Piece], links: [Link], one: Size, other: Size) {
  require are_allowed(pieces, links) and one < pieces.size and other < pieces.size
  require any link in links {
    link.bond == :fit and joins(link, pieces[one].number, pieces[other].number)
  }

  claim are_parts_of_a_bone(pieces[one], pieces[other])

  links_connect(links)
  links_connect(fits(links))
}

proof fn taking_over_keeps_connections(after: [Link], before: [Link], kept: Int, gone: Int) {
  require are_taken_over(after, before, kept, gone)
  require any link in before { joins(link, kept, gone) }
  claim connect_alike(after, before, kept, gone)

  links_connect(after)
  links_connect(before)
  connections_chain(after)
  connections_chain(before)
  prove every a: Int {
    every b: Int {
      are_connected(after, number_after_gluing(a, kept, gone), number_after_gluing(b, kept, gone))
        == are_connected(before, a, b)
    }
  } by {
    (new_a, new_b) = (number_after_gluing(a, kept, gone), number_after_gluing(b, kept, gone))
    carries_over(
      before,
      number => are_connected(after, new_a, number_after_gluing(number, kept, gone)),
      a,
      b,
    )
    carries_over(after, number => are_connected(before, a, number), new_a, new_b)
  }
}

// What `suit_the_links` asks of each pair holds whichever of the two comes first.
proof fn in_either_order(sides: [Side], pieces: [Piece], links: [Link]) {
  claim if suit_the_links(sides, pieces, links) {
    every i, a in pieces {
      every j, b in pieces { i == j or suit_each_other(a, sides[i], b, sides[j], links) }
    }
  }

  connections_chain(links)
  connections_chain(fits(links))
}

spec fn suit_each_other(a: Piece, a_side: Side, b: Piece, b_side: Side, links: [Link]) -> Bool {
  is_one_bone = a.bone == b.bone and a_side == b_side
  (if are_connected(fits(links), a.number, b.number) { is_one_bone })
    and if are_connected(links, a.number, b.number) and is_one_bone { not share_a_zone(a, b) }
}

// The glued piece can take the side that its fragments had, and every other piece keeps its own.
pub proof fn with_two_glued(
  pieces: [Piece],
  links: [Link],
  lower: Size,
  higher: Size,
  piece: Piece,
  after: [Link],
) {
  require are_allowed(pieces, links) and lower < pieces.size and higher < pieces.size
  require pieces.all_distinct(it => it.number)

  spec kept = pieces[lower].number
  spec gone = pieces[higher].number

  require any link in links { link.bond == :fit and joins(link, kept, gone) }
  require is_glued_from(piece, pieces[lower], pieces[higher])
  require are_taken_over(after, links, kept, gone) and have_own_pairs(after)

  spec mended = pieces.map(it => if it.number == kept { piece } else { it })
  spec rest = mended[..higher] + mended[higher + 1..]
  claim are_allowed(rest, after)
  claim connect_alike(after, links, kept, gone)
    and connect_alike(fits(after), fits(links), kept, gone)

  taking_over_keeps_connections(after, links, kept, gone)
  taking_over_keeps_connections(fits(after), fits(links), kept, gone)
  links_connect(links)
  links_connect(fits(links))
  prove every sides: List<Side> {
    if suit_the_links(sides, pieces, links) {
      suit_the_links(sides[..higher] + sides[higher + 1..], rest, after)
    }
  } by {
    if suit_the_links(sides, pieces, links) {
      in_either_order(sides, pieces, links)
      prove sides[lower] == sides[higher] and pieces[lower].bone == pieces[higher].bone
      prove every i, a in mended {
        every j, b in mended {
          i == j or i == higher or j == higher or suit_each_other(a, sides[i], b, sides[j], after)
        }
      } by {
        if i != j and i != higher and j != higher {
          prove number_after_gluing(a.number, kept, gone) == a.number
            and a.number == pieces[i].number
          prove number_after_gluing(b.number, kept, gone) == b.number
            and b.number == pieces[j].number

          // What shares a set with one fragment shares it with the other, so it repeats neither.
          prove if i == lower {
            are_connected(links, a.number, b.number) == are_connected(links, gone, b.number)
          }
        }
      }
    }
  }
}
