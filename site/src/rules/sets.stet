// A crate as its links make it: the sets, what each piece counts as, and which sets clash.
import ./anatomy { Side }
import ./crate { Crate }
import ./link { Link }
import ./meaning { clash_through_sets }
import ./member { Member, as_entered }
import ./piece { Piece, are_incompatible, could_join, differ_in_maturity, differ_in_size }
import ./proportions { Allowance }
import ./sides { as_one_set, find_sides }

// What the table judges, and a link outranks.
pub table Aspect | plural: Str {
  size           | "sizes"
  maturity       | "maturities"
}

// Two pieces of one set that would clash if they weren't linked.
pub data Disagreement { set: Size, aspect: Aspect, first: Piece, second: Piece }

pub type Sets {
  // In the crate's order.
  pub readonly members: List<Member>,
  pub readonly links: List<Link>,
  pub readonly allowance: Allowance,
  // One for each set and aspect that has any.
  pub readonly disagreements: List<Disagreement>,
  // For each two sets, whether they clash.
  clashing: List<List<Bool>>,
}

pub spec fn Sets.are_of(self, crate: Crate) -> Bool {
  @links == crate.links
    and @allowance == crate.allowance
    and @members.size == crate.pieces.size
    and every at, member in @members { member.piece == crate.pieces[at] }
}

pub fn Sets.new(crate: Crate) -> Sets {
  claim result.are_of(crate)

  allowance = crate.allowance
  entered = as_entered(crate.pieces, crate.links)
  disagreements = find_disagreements(entered, allowance)
  members =
    entered.map(member => Member { ..member, counted: as_counted(member, entered, disagreements) })

  clashing = find_clashes(members, allowance)
  Sets { members, links: crate.links, allowance, disagreements, clashing }
}

fn find_disagreements(members: [Member], allowance: Allowance) -> List<Disagreement> {
  var found = List<Disagreement>()
  for aspect in Aspect.all {
    for later, b in members {
      for a in members[..later] {
        if a.set == b.set
            and disagree(a.piece, b.piece, aspect, allowance)
            and not is_left_out(aspect, a.set, found) {
          found.push(Disagreement { set: a.set, aspect, first: a.piece, second: b.piece })
        }
      }
    }
  }

  found
}

fn disagree(a: Piece, b: Piece, aspect: Aspect, allowance: Allowance) -> Bool {
  match aspect {
    :size => differ_in_size(a, b, allowance)
    :maturity => differ_in_maturity(a, b)
  }
}

fn is_left_out(aspect: Aspect, set: Size, disagreements: [Disagreement]) -> Bool {
  disagreements.any(it => it.set == set and it.aspect == aspect)
}

// Where sizes are left out, a piece counts as one that can't be measured, so nobody is asked to.
fn as_counted(member: Member, members: [Member], disagreements: [Disagreement]) -> Piece {
  var counted = Piece { ..member.piece, side: shared_side(member, members) }
  if is_left_out(:size, member.set, disagreements) { counted.measurement = :impossible }
  if is_left_out(:maturity, member.set, disagreements) { counted.maturity = :unknown }
  counted
}

fn shared_side(member: Member, members: [Member]) -> Side {
  if member.piece.side != :unknown { return member.piece.side }
  known = members.first_where(it => it.element == member.element and it.piece.side != :unknown)
  known?.piece.side else :unknown
}

fn find_clashes(members: [Member], allowance: Allowance) -> List<List<Bool>> {
  var clashing = List.filled(members.size, List.filled(members.size, false))
  for later, b in members {
    for a in members[..later] {
      if a.set != b.set and are_incompatible(a.counted, b.counted, allowance) {
        clashing[a.set][b.set] = true
        clashing[b.set][a.set] = true
      }
    }
  }

  clashing
}

// Whether the two can't be from one animal, on their own evidence or that of their sets.
pub fn Sets.clash(self, a: Member, b: Member) -> Bool {
  claim if @members.has(a) and @members.has(b) {
    result == clash_through_sets(a, b, @members, @allowance)
  }

  @clashing[a.set][b.set]
}

// The piece of each set that really clashes. Those are the two themselves, if they do.
pub fn Sets.cause(self, a: Member, b: Member) -> (Member, Member)? {
  claim if @members.has(a) and @members.has(b) { (result is not none) == @clash(a, b) }
  claim if result is some((x, y)) {
    x.set == a.set and y.set == b.set and are_incompatible(x.counted, y.counted, @allowance)
  }

  if not @clash(a, b) { return none }
  others = [b] + @set_of(b)
  for x in [a] + @set_of(a) {
    for y in others {
      if are_incompatible(x.counted, y.counted, @allowance) { return (x, y) }
    }
  }

  none
}

// Whether the two could be parts of the very same bone, though no fit says so yet.
pub fn Sets.could_join(self, a: Member, b: Member) -> Bool {
  if not could_join(a.counted, b.counted, @allowance) { return false }
  if @links.is_empty() { return true }
  if a.element == b.element or @clash(a, b) { return false }

  // Their sets must still go on one skeleton, once the two are joined.
  var joined = @members.filter(it => it.set == a.set or it.set == b.set)
  for edit it in joined {
    if it.element == b.element { it.element = a.element }
  }

  find_sides(as_one_set(joined)) is not none
}

pub fn Sets.member(self, number: Int) -> Member {
  @members.first_where(it => it.piece.number == number) else panic("the piece is in the crate")
}

// The whole of a piece's set, with the piece in it.
pub fn Sets.set_of(self, member: Member) -> List<Member> {
  @members.filter(other => other.set == member.set)
}

// The links that hold a piece's set together.
pub fn Sets.links_in(self, member: Member) -> List<Link> {
  numbers = Set.of(@set_of(member).map(it => it.piece.number))
  @links.filter(link => numbers.has(link.first))
}

pub fn Sets.leaves_out(self, aspect: Aspect, member: Member) -> Bool {
  is_left_out(aspect, member.set, @disagreements)
}
