// Why two pieces can't be from one animal, in words that can be checked at the bench.
import ../rules/link { Link, fits, route }
import ../rules/member { Member }
import ../rules/piece { Clash, Piece, clash }
import ../rules/proportions { Allowance, Lengths }
import ../rules/sets { Sets }
import ./advice
import ./words { tag }

pub data Explanation { kind: Clash, text: Text }

// It's none if the two don't clash.
pub fn explain(a: Member, b: Member, sets: Sets) -> Explanation? {
  claim if sets.members.has(a) and sets.members.has(b) { (result is not none) == sets.clash(a, b) }

  (x, y) = try sets.cause(a, b)
  kind = try clash(x.counted, y.counted, sets.allowance)
  var sentences = List<Text>()
  if x == a and y == b {
    sentences.push(try reason(x.counted, y.counted, sets.allowance))
  } else {
    others = [x, y].filter(it => it != a and it != b).map(it => tag(it.piece))
    sentences.push("{tag(a.piece)} clashes with {tag(b.piece)} through {words.listed(others)}.")
    both = "{tag(x.piece)} and {tag(y.piece)}"
    sentences.push(try reason(x.counted, y.counted, sets.allowance, both))
  }

  for (from, to) in [(a, x), (b, y)] {
    if from != to {
      sentences.push("{tag(from.piece)} {way(from, to, sets.links_in(from))}.")
    }

    if kind == :duplicate and borrowed_side(to, sets) is some(why) { sentences.push(why) }
  }

  Explanation { kind, text: sentences.join(" ") }
}

// Why two pieces can't be from one animal on their own evidence, or none if they can. `names` is
// for where "both" wouldn't say which two are meant.
fn reason(a: Piece, b: Piece, allowance: Allowance, names: Str? = none) -> Text? {
  claim (result is none) == (clash(a, b, allowance) is none)

  match try clash(a, b, allowance) {
    :duplicate => "{what_is_shared(a, b, names)}."
    :maturity => "{tag(a)} is {a.maturity.label}, and {tag(b)} is {b.maturity.label}."
    :size => {
      one = words.range(try a.body_lengths(allowance))
      other = words.range(try b.body_lengths(allowance))
      "{tag(a)} suits an animal of {one}, and {tag(b)} one of {other}."
    }
  }
}

fn what_is_shared(a: Piece, b: Piece, names: Str?) -> Text {
  if a.portion == :whole and b.portion == :whole {
    both_are = names.map(it => "{it} are both") else "Both are"
    return "{both_are} a whole {words.bone_name(a)}"
  }

  both = names.map(it => "{it} both") else "Both"
  "{both} have the {words.shared_thirds(a, b)} of the {words.bone_name(a)}"
}

// What came of measuring a doubtful pair.
pub fn comparison(a: Member, b: Member, sets: Sets) -> Text {
  if explain(a, b, sets) is some(why) { return "They don't match. {why.text}" }

  both = "{tag(a.piece)} and {tag(b.piece)}"
  left_out = sets.disagreements.filter(it => it.aspect == :size and [a.set, b.set].has(it.set))
  if not left_out.is_empty() {
    return "{both} can't be compared. {left_out.map(advice.warning).join(" ")}"
  }

  if a.counted.body_lengths(sets.allowance) is some(one)
      and b.counted.body_lengths(sets.allowance) is some(other) {
    shared = Lengths { low: max(one.low, other.low), high: min(one.high, other.high) }
    return "{both} agree. Both suit an animal of {words.range(shared)}."
  }

  "{both} can't be compared without both sizes, so they may still go together."
}

// Where a piece of unknown side gets the one that it counts as, if it has one.
pub fn borrowed_side(member: Member, sets: Sets) -> Text? {
  if member.counted.side == member.piece.side { return none }
  lender = sets.members.first_where(
    it => it.mended_bone == member.mended_bone and it.piece.side != :unknown
  ) else panic("a side comes from a piece that fits")
  how = way(member, lender, fits(sets.links_in(member)))
  "{tag(member.piece)} counts as {member.counted.side.name}, since it {how}."
}

// Such as "fits No. 2, which lay articulated with No. 5".
fn way(from: Member, to: Member, links: [Link]) -> Text {
  route(from.piece.number, to.piece.number, links)
    .map(step => "{step.bond.verb} {words.number_tag(step.second)}")
    .join(", which ")
}
