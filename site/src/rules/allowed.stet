// Proofs that the changes which are never refused can't break the rules for links.
import ./anatomy { Side }
import ./crate { max_pieces }
import ./link { Link, carries_over, fewer_links_connect_less, fits }
import ./meaning { are_allowed, are_connected, have_own_pairs, is_among, suit_the_links }
import ./piece { Piece }

spec fn some_side(piece: Piece) -> Side {
  if piece.side == :unknown { :left } else { piece.side }
}

pub proof fn with_fewer_links(pieces: [Piece], links: [Link], fewer: [Link]) {
  require are_allowed(pieces, links) and have_own_pairs(fewer)
  require every link in fewer { links.has(link) }
  claim are_allowed(pieces, fewer)

  fewer_links_connect_less(fewer, links)
  fewer_links_connect_less(fits(fewer), fits(links))
}

pub proof fn with_a_new_piece(pieces: [Piece], links: [Link], piece: Piece) {
  require are_allowed(pieces, links) and not is_among(piece.number, pieces)
  require pieces.size < max_pieces
  claim are_allowed(pieces + [piece], links)

  prove every other in pieces {
    not are_connected(links, other.number, piece.number)
      and not are_connected(fits(links), other.number, piece.number)
  } by {
    carries_over(links, number => number == piece.number, other.number, piece.number)
    carries_over(fits(links), number => number == piece.number, other.number, piece.number)
  }

  prove every sides: List<Side> {
    if suit_the_links(sides, pieces, links) {
      suit_the_links(sides + [some_side(piece)], pieces + [piece], links)
    }
  }
}

pub proof fn without_a_piece(pieces: [Piece], links: [Link], at: Size) {
  require are_allowed(pieces, links) and at < pieces.size
  require every link in links { not link.has(pieces[at].number) }

  spec rest = pieces[..at] + pieces[at + 1..]
  claim are_allowed(rest, links)

  prove every sides: List<Side> {
    if suit_the_links(sides, pieces, links) {
      suit_the_links(sides[..at] + sides[at + 1..], rest, links)
    }
  }
}

// Size and maturity never cause a refusal, and nor does a note.
pub proof fn with_the_same_shapes(pieces: [Piece], links: [Link], others: [Piece]) {
  require are_allowed(pieces, links) and others.size == pieces.size
  require every at, it in others {
    was = pieces[at]
    (it.number, it.bone, it.side, it.portion) == (was.number, was.bone, was.side, was.portion)
  }

  claim are_allowed(others, links)
}
