// A piece as its links place it among the others.
import ./link { Link, fewer_links_connect_less, fits, leaders }
import ./meaning { follow_their_links }
import ./piece { Piece }

pub data Member {
  // As it was entered, which is how it's always named.
  piece: Piece,
  // As it's compared with others.
  counted: Piece,
  // The position of the first piece in its set.
  set: Size,
  // The same for its mended bone, which is the piece and all that fits connect it to, glued or not.
  mended_bone: Size,
}
  where counted.number == piece.number
    and counted.bone == piece.bone
    and counted.portion == piece.portion

// The positions that name a piece's set and mended bone are of pieces in them.
pub spec fn have_leaders(members: [Member]) -> Bool {
  every it in members {
    it.set < members.size
      and it.mended_bone < members.size
      and members[it.set].set == it.set
      and members[it.mended_bone].mended_bone == it.mended_bone
  }
}

// Each piece in its set, and counted just as it was entered.
pub fn as_entered(pieces: [Piece], links: [Link]) -> List<Member> {
  claim result.size == pieces.size
  claim every at, member in result { member.piece == pieces[at] and member.counted == pieces[at] }
  claim have_leaders(result)
  claim if pieces.all_distinct(piece => piece.number) { follow_their_links(result, links) }

  // A mended bone is never in two sets.
  claim if pieces.all_distinct(piece => piece.number) {
    every a in result {
      every b in result {
        if a.mended_bone == b.mended_bone { a.set == b.set }
      }
    }
  }

  proof fewer_links_connect_less(fits(links), links)
  sets = leaders(pieces, links)
  mended_bones = leaders(pieces, fits(links))
  List.filled_by(pieces.size, at => Member {
    piece: pieces[at],
    counted: pieces[at],
    set: sets[at],
    mended_bone: mended_bones[at],
  })
}
