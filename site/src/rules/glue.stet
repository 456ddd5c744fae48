// The one piece that two fragments become when they're glued, and the links that it takes over.
import ./anatomy { Maturity, Portion, Zone }
import ./link { Link }
import ./meaning { are_parts_of_a_bone, are_taken_over, have_own_pairs, is_glued_from, leave_a_gap }
import ./piece { Piece }
import ./proportions

// Why two pieces can't be glued.
pub type Hindrance =
  | no_fit
  // They're two ends, and neither has the middle third.
  | gap(Piece, Piece)

// It's none if the two would leave a gap.
pub fn glued(lower: Piece, higher: Piece) -> Piece? {
  proved require are_parts_of_a_bone(lower, higher)
  claim (result is none) == leave_a_gap(lower, higher)
  claim if result is some(piece) { is_glued_from(piece, lower, higher) }

  portion = try put_together(lower.portion, higher.portion)
  alike = [lower, higher].first_where(it => it.dimension() == proportions.dimension_for(portion))
  Piece {
    number: lower.number,
    bone: lower.bone,
    side: if lower.side == :unknown { higher.side } else { lower.side },
    portion,
    maturity: shared_maturity(lower.maturity, higher.maturity),
    measurement: alike?.measurement else :not_yet,
    note: joined_notes(lower.note, higher.note),
  }
}

fn put_together(one: Portion, other: Portion) -> Portion? {
  Portion.all.first_where(
    it => Zone.all.all(zone => it.has(zone) == (one.has(zone) or other.has(zone)))
  )
}

fn shared_maturity(one: Maturity, other: Maturity) -> Maturity {
  if one == :unknown { return other }
  if other == :unknown or other == one { one } else { :unknown }
}

fn joined_notes(first: Str, second: Str) -> Text {
  if first.is_empty() or second.is_empty() { first + second } else { "{first}; {second}" }
}

// The links once No. `gone` has become part of No. `kept`.
pub fn taken_over(links: [Link], kept: Int, gone: Int) -> List<Link> {
  proved require have_own_pairs(links)
  claim are_taken_over(result, links, kept, gone) and have_own_pairs(result)

  var found = List<Link>()
  for done, link in links {
    invariant are_taken_over(found, links[..done], kept, gone) and have_own_pairs(found)

    first = if link.first == gone { kept } else { link.first }
    second = if link.second == gone { kept } else { link.second }
    if first == second { continue }

    // Both fragments may be linked to one piece. A pair has one link, and a fit says more.
    moved = Link { first, second, bond: link.bond }
    if moved.has(kept) and found.find_where(it => it.pair() == moved.pair()) is some(at) {
      if moved.bond == :fit { found[at].bond = :fit }
    } else {
      found.push(moved)
    }
  }

  found
}
