// Finds the piece to link, from what's typed.
import text_search
import ./rules/link { Bond, Link }
import ./rules/piece { Piece }
import ./wording/words

// The pieces that answer to what's typed, and have no link to this one yet. First come those whose
// note it is, then one whose number is in it, and for a fit, the other parts of the same bone.
pub fn candidates(
  piece: Piece,
  bond: Bond,
  query: Str,
  pieces: [Piece],
  links: [Link],
) -> List<Piece> {
  // A piece's number never offers another piece, and does offer its own if the two could be linked.
  claim every named in pieces {
    if query == "{named.number}" {
      is_linked = any link in links { link.has(piece.number) and link.has(named.number) }
      (every it in result { it.number == named.number })
        and result.has(named) == (named != piece and not is_linked)
    }
  }

  own = links.filter(link => link.has(piece.number))
  unlinked = pieces.filter(other => other != piece and not own.any(link => link.has(other.number)))
  if pieces.any(other => is_numbered(other, query.trim())) {
    return unlinked.filter(other => is_numbered(other, query.trim()))
  }

  terms = terms_in(query)
  unlinked.filter(other => terms.all(term => answers_to(other, term))).sorted_by(other => {
    is_noted = not query.is_blank() and text_search.equals_no_case(other.note.trim(), query.trim())
    could_fit = other.bone == piece.bone and not other.portion.overlaps(piece.portion)
    (not is_noted, not terms.has(:word("{other.number}")), bond == :fit and not could_fit)
  })
}

// Whether there's nothing to look for yet.
pub fn is_blank(query: Str) -> Bool { terms_in(query).is_empty() }

// A number after "No." can only be a piece's own. Any other is a word, which may be in a note.
type Term = tag(Text) | word(Text)

fn terms_in(query: Str) -> List<Term> {
  var terms = List<Term>(), follows_no = false
  for typed in query.lower_ascii().words() {
    follows_no = follows_no or typed.starts_with("no.")
    word = typed.strip_prefix("no.") else typed
    if word.is_empty() { continue }
    is_tag = follows_no and word[0].is_digit()
    terms.push(if is_tag { :tag(word.strip_suffix(",") else word) } else { :word(word) })
    follows_no = false
  }

  terms
}

fn answers_to(piece: Piece, term: Term) -> Bool {
  match term {
    :tag(number) => is_numbered(piece, number)
    :word(word) => is_numbered(piece, word)
      or text_search.contains(fenced("{words.piece_name(piece)} {piece.note}"), fenced(word))
  }
}

fn is_numbered(piece: Piece, text: Str) -> Bool { text == "{piece.number}" }

// Puts a line break on each side of every number, so that a search finds only the whole of one.
fn fenced(text: Str) -> Text {
  var result = "", is_in_number = false
  for character in text.chars {
    if character.is_digit() != is_in_number { result.add("\n") }
    is_in_number = character.is_digit()
    result.push_char(character)
  }

  if is_in_number { result + "\n" } else { result }
}
