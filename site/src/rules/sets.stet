// A crate as its links make it: the sets, what each piece counts as, and which sets clash.
import ./anatomy { Side }
import ./crate { Crate }
import ./link { Link }
import ./meaning {
  clash_through_sets, follow_their_links, is_counted_fairly, maturities_disagree, sizes_disagree,
}
import ./member { Member, as_entered, have_leaders }
import ./piece {
  Piece, are_incompatible, clashes_go_both_ways, could_join, differ_in_maturity, differ_in_size,
}
import ./proportions { Allowance }
import ./sides { as_one_set, find_sides }

// What the table judges, and a link outranks.
pub table Aspect | plural: Str {
  size           | "sizes"
  maturity       | "maturities"
}

// Two pieces of one set that would clash if they weren't linked.
pub data Disagreement { set: Size, aspect: Aspect, first: Piece, second: Piece }

pub type Sets {
  // In the crate's order.
  pub readonly members: List<Member>,
  pub readonly links: List<Link>,
  pub readonly allowance: Allowance,
  // One for each set and aspect that has any.
  pub readonly disagreements: List<Disagreement>,
  // For each two sets, whether they clash.
  clashing: List<List<Bool>>,
}
  claim @members.all_distinct(it => it.piece.number) and have_leaders(@members)
  claim follow_their_links(@members, @links)
  claim every a in @members {
    every b in @members {
      if a.mended_bone == b.mended_bone {
        a.set == b.set and a.piece.bone == b.piece.bone and a.counted.side == b.counted.side
      }
    }
  }
  claim every it in @members { is_counted_fairly(it, @members, @allowance) }
  claim are_all_found(@disagreements, @members, @allowance)
  claim are_all_marked(@clashing, @members, @allowance)

// Each warning is true, and nothing is left out without one.
spec fn are_all_found(found: [Disagreement], members: [Member], allowance: Allowance) -> Bool {
  (every it in found { is_true(it, members, allowance) })
    and every set in 0..members.size { is_reported(set, found, members, allowance) }
}

spec fn is_reported(
  set: Size,
  found: [Disagreement],
  members: [Member],
  allowance: Allowance,
) -> Bool {
  is_left_out(:size, set, found) == sizes_disagree(set, members, allowance)
    and is_left_out(:maturity, set, found) == maturities_disagree(set, members)
}

spec fn is_true(it: Disagreement, members: [Member], allowance: Allowance) -> Bool {
  disagree(it.first, it.second, it.aspect, allowance)
    and (any a in members { a.set == it.set and a.piece == it.first })
    and any b in members { b.set == it.set and b.piece == it.second }
}

spec fn are_all_marked(clashing: [List<Bool>], members: [Member], allowance: Allowance) -> Bool {
  clashing.size == members.size
    and (every row in clashing { row.size == members.size })
    and every a in members {
      every b in members {
        a.set < members.size
          and b.set < members.size
          and clashing[a.set][b.set] == clash_through_sets(a, b, members, allowance)
      }
    }
}

pub spec fn Sets.are_of(self, crate: Crate) -> Bool {
  @links == crate.links
    and @allowance == crate.allowance
    and @members.size == crate.pieces.size
    and every at, member in @members { member.piece == crate.pieces[at] }
}

pub fn Sets.new(crate: Crate) -> Sets {
  claim result.are_of(crate)

  allowance = crate.allowance
  entered = as_entered(crate.pieces, crate.links)
  prove every a in entered {
    every b in entered {
      if a.mended_bone == b.mended_bone {
        a.piece.bone == b.piece.bone
          and (a.piece.side == b.piece.side or a.piece.side == :unknown or b.piece.side == :unknown)
      }
    }
  }

  disagreements = find_disagreements(entered, allowance)
  members =
    entered.map(member => Member { ..member, counted: as_counted(member, entered, disagreements) })

  prove every it in members {
    sizes_disagree(it.set, members, allowance) == sizes_disagree(it.set, entered, allowance)
      and maturities_disagree(it.set, members) == maturities_disagree(it.set, entered)
  }

  clashing = find_clashes(members, allowance)
  Sets { members, links: crate.links, allowance, disagreements, clashing }
}

fn find_disagreements(members: [Member], allowance: Allowance) -> List<Disagreement> {
  claim are_all_found(result, members, allowance)

  var found = List<Disagreement>()
  for set in 0..members.size {
    invariant every it in found { it.set < set and is_true(it, members, allowance) }
    invariant every done in 0..set { is_reported(done, found, members, allowance) }

    if disagreement_in(set, :size, members, allowance) is some(it) { found.push(it) }
    if disagreement_in(set, :maturity, members, allowance) is some(it) { found.push(it) }
  }

  found
}

fn disagreement_in(
  set: Size,
  aspect: Aspect,
  members: [Member],
  allowance: Allowance,
) -> Disagreement? {
  claim if result is some(it) {
    it.set == set and it.aspect == aspect and is_true(it, members, allowance)
  }

  claim (result is not none) == match aspect {
    :size => sizes_disagree(set, members, allowance)
    :maturity => maturities_disagree(set, members)
  }

  own = members.filter(member => member.set == set)
  for at, a in own {
    invariant every x in own[..at] {
      every y in own { not disagree(x.piece, y.piece, aspect, allowance) }
    }

    for b in own {
      if disagree(a.piece, b.piece, aspect, allowance) {
        return Disagreement { set, aspect, first: a.piece, second: b.piece }
      }
    }
  }

  none
}

fn disagree(a: Piece, b: Piece, aspect: Aspect, allowance: Allowance) -> Bool {
  match aspect {
    :size => differ_in_size(a, b, allowance)
    :maturity => differ_in_maturity(a, b)
  }
}

fn is_left_out(aspect: Aspect, set: Size, disagreements: [Disagreement]) -> Bool {
  disagreements.any(it => it.set == set and it.aspect == aspect)
}

// Where sizes are left out, a piece counts as one that can't be measured, so nobody is asked to.
fn as_counted(member: Member, members: [Member], disagreements: [Disagreement]) -> Piece {
  var counted = Piece { ..member.piece, side: shared_side(member, members) }
  if is_left_out(:size, member.set, disagreements) { counted.measurement = :impossible }
  if is_left_out(:maturity, member.set, disagreements) { counted.maturity = :unknown }
  counted
}

fn shared_side(member: Member, members: [Member]) -> Side {
  if member.piece.side != :unknown { return member.piece.side }
  known =
    members.first_where(it => it.mended_bone == member.mended_bone and it.piece.side != :unknown)
  known?.piece.side else :unknown
}

fn find_clashes(members: [Member], allowance: Allowance) -> List<List<Bool>> {
  proved require have_leaders(members)
  claim are_all_marked(result, members, allowance)

  var clashing = List.filled(members.size, List.filled(members.size, false))
  for later, b in members {
    invariant are_marked_so_far(clashing, members, allowance, later, 0)

    for earlier, a in members[..later] {
      invariant are_marked_so_far(clashing, members, allowance, later, earlier)

      if a.set != b.set and are_incompatible(a.counted, b.counted, allowance) {
        proof clashes_go_both_ways(a.counted, b.counted, allowance)
        clashing[a.set][b.set] = true
        clashing[b.set][a.set] = true
      }
    }
  }

  prove every i, a in members {
    every j, b in members {
      if a.set != b.set and are_incompatible(a.counted, b.counted, allowance) {
        clashing[a.set][b.set]
      }
    }
  } by {
    cases i < j
  }

  clashing
}

// Every mark is true, and none is missing for a pair that comes before `earlier` and `later`.
spec fn are_marked_so_far(
  clashing: [List<Bool>],
  members: [Member],
  allowance: Allowance,
  later: Int,
  earlier: Int,
) -> Bool {
  require have_leaders(members)

  clashing.size == members.size
    and (every row in clashing { row.size == members.size })
    and every j, b in members {
      every i, a in members {
        is_marked = clashing[a.set][b.set]
        is_done = i < j and (j < later or (j == later and i < earlier))
        (if is_marked { clash_through_sets(a, b, members, allowance) })
          and if is_done and a.set != b.set and are_incompatible(a.counted, b.counted, allowance) {
            is_marked and clashing[b.set][a.set]
          }
      }
    }
}

// Whether the two can't be from one animal, on their own evidence or that of their sets.
pub fn Sets.clash(self, a: Member, b: Member) -> Bool {
  claim if @members.has(a) and @members.has(b) {
    result == clash_through_sets(a, b, @members, @allowance)
  }

  @clashing[a.set][b.set]
}

// The piece of each set that really clashes. Those are the two themselves, if they do.
pub fn Sets.cause(self, a: Member, b: Member) -> (Member, Member)? {
  claim if @members.has(a) and @members.has(b) { (result is not none) == @clash(a, b) }
  claim if result is some((x, y)) {
    x.set == a.set and y.set == b.set and are_incompatible(x.counted, y.counted, @allowance)
  }

  if not @clash(a, b) { return none }
  first_clash([a] + @set_of(a), [b] + @set_of(b), @allowance)
}

fn first_clash(ones: [Member], others: [Member], allowance: Allowance) -> (Member, Member)? {
  claim match result {
    some((x, y)) =>
      ones.has(x) and others.has(y) and are_incompatible(x.counted, y.counted, allowance)
    none => every x in ones {
      every y in others { not are_incompatible(x.counted, y.counted, allowance) }
    }
  }

  for x in ones {
    for y in others {
      if are_incompatible(x.counted, y.counted, allowance) { return (x, y) }
    }
  }

  none
}

// Whether the two could be parts of the very same bone, though no fit says so yet.
pub fn Sets.could_join(self, a: Member, b: Member) -> Bool {
  claim if result { could_join(a.counted, b.counted, @allowance) }
  claim if @links.is_empty() { result == could_join(a.counted, b.counted, @allowance) }

  if not could_join(a.counted, b.counted, @allowance) { return false }
  if @links.is_empty() { return true }
  if a.mended_bone == b.mended_bone or @clash(a, b) { return false }

  // Their sets must still go on one skeleton, once the two are joined.
  var joined = @members.filter(it => it.set == a.set or it.set == b.set)
  for edit it in joined {
    if it.mended_bone == b.mended_bone { it.mended_bone = a.mended_bone }
  }

  find_sides(as_one_set(joined)) is not none
}

pub fn Sets.member(self, number: Int) -> Member {
  @members.first_where(it => it.piece.number == number) else panic("the piece is in the crate")
}

// The whole of a piece's set, with the piece in it.
pub fn Sets.set_of(self, member: Member) -> List<Member> {
  @members.filter(other => other.set == member.set)
}

// The links that hold a piece's set together.
pub fn Sets.links_in(self, member: Member) -> List<Link> {
  numbers = Set.of(@set_of(member).map(it => it.piece.number))
  @links.filter(link => numbers.has(link.first))
}

pub fn Sets.leaves_out(self, aspect: Aspect, member: Member) -> Bool {
  is_left_out(aspect, member.set, @disagreements)
}
