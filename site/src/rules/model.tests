// The rules for links and gluing, written slowly and plainly from the README's words, to check the
// code against.
import ./anatomy { Bone, Portion, Side, Zone }
import ./crate { Crate }
import ./link { Bond, Link }
import ./piece { Piece, are_incompatible }

// All the pieces that these links lead to from this one, which is among them.
pub fn reached(start: Piece, pieces: [Piece], links: [Link]) -> List<Piece> {
  var numbers = Set.of([start.number])
  for _ in links {
    for link in links {
      if numbers.has(link.first) { numbers.add(link.second) }
      if numbers.has(link.second) { numbers.add(link.first) }
    }
  }

  pieces.filter(piece => numbers.has(piece.number))
}

fn only_fits(links: [Link]) -> List<Link> { links.filter(link => link.bond == :fit) }

fn share_a_third(a: Piece, b: Piece) -> Bool {
  Zone.all.any(zone => a.portion.has(zone) and b.portion.has(zone))
}

// Every way to give the pieces of unknown side one.
fn with_sides(pieces: [Piece]) -> List<List<Piece>> {
  [first, ..] = pieces else return [[]]
  sides: List<Side> = if first.side == :unknown { [:left, :right] } else { [first.side] }
  with_sides(pieces[1..]).flat_map(rest => sides.map(side => [Piece { ..first, side }] + rest))
}

// Whether some choice of sides repeats no third, and keeps pieces that fit on one side.
pub fn go_on_one_skeleton(pieces: [Piece], links: [Link]) -> Bool {
  with_sides(pieces).any(sided => sided.all(a => {
    one_bone = reached(a, sided, only_fits(links))
    rivals = sided.filter(b => b != a and b.bone == a.bone and b.side == a.side)
    one_bone.all(b => b.side == a.side) and not rivals.any(b => share_a_third(a, b))
  }))
}

pub fn allows(pieces: [Piece], links: [Link]) -> Bool {
  for link in links {
    ends = [link.first, link.second]
    if links.count(other => ends.has(other.first) and ends.has(other.second)) > 1 { return false }
  }

  for a in pieces {
    for b in reached(a, pieces, only_fits(links)) {
      if a.side == :left and b.side == :right { return false }
      if a != b and (a.bone != b.bone or share_a_third(a, b)) { return false }
    }
  }

  pieces.all(piece => go_on_one_skeleton(reached(piece, pieces, links), links))
}

pub fn set_of(piece: Piece, crate: Crate) -> List<Piece> {
  reached(piece, crate.pieces, crate.links)
}

pub fn sizes_disagree(set: [Piece], crate: Crate) -> Bool {
  ranges = set.filter_map(piece => piece.body_lengths(crate.allowance))
  ranges.any(a => ranges.any(b => a.high < b.low))
}

pub fn counted(piece: Piece, crate: Crate) -> Piece {
  var result = copy piece
  for other in reached(piece, crate.pieces, only_fits(crate.links)) {
    if other.side != :unknown { result.side = other.side }
  }

  set = set_of(piece, crate)
  stages = set.filter_map(other => other.maturity.stage)
  if stages.any(a => stages.any(b => a - b >= 2)) { result.maturity = :unknown }
  if sizes_disagree(set, crate) { result.measurement = :impossible }
  result
}

pub fn clash(a: Piece, b: Piece, crate: Crate) -> Bool {
  if set_of(a, crate).has(b) { return false }
  one = set_of(a, crate).map(piece => counted(piece, crate))
  other = set_of(b, crate).map(piece => counted(piece, crate))
  one.any(x => other.any(y => are_incompatible(x, y, crate.allowance)))
}

// The most pieces that all clash with each other.
pub fn minimum(pieces: [Piece], crate: Crate) -> Int {
  [first, ..] = pieces else return 0
  clashing = pieces[1..].filter(other => clash(first, other, crate))
  max(1 + minimum(clashing, crate), minimum(pieces[1..], crate))
}

// Tries the set of each piece that's left in each of these animals, and in one of its own.
pub fn fewest_animals(left: [Piece], animals: [List<Piece>], crate: Crate) -> Int {
  [first, ..] = left else return animals.size
  set = set_of(first, crate)
  rest = left.filter(piece => not set.has(piece))
  var fewest = fewest_animals(rest, animals + [set], crate)
  for index, animal in animals {
    if animal.any(piece => clash(piece, first, crate)) { continue }
    var tried = animals.map(it => it)
    tried[index].extend(set)
    if go_on_one_skeleton(tried[index], crate.links) {
      fewest = min(fewest, fewest_animals(rest, tried, crate))
    }
  }

  fewest
}

// Whether two animals' pieces could be one's. No bone's sides affect another's.
pub fn could_be_one_animal(one: [Piece], other: [Piece], crate: Crate) -> Bool {
  both = one + other
  Bone.all.all(bone => {
    pieces = both.filter(piece => piece.bone == bone)
    go_on_one_skeleton(pieces, crate.links.filter(link => pieces.any(it => link.has(it.number))))
  }) and not one.any(a => other.any(b => clash(a, b, crate)))
}

pub fn is_asked(a: Piece, b: Piece, crate: Crate) -> Bool {
  if set_of(a, crate).has(b) or clash(a, b, crate) { return false }
  [a, b].all(it => it.measurement != :impossible and not sizes_disagree(set_of(it, crate), crate))
    and [a, b].any(it => it.measurement == :not_yet)
}

// What two fragments that fit become, or none if they're two ends with no middle.
pub fn glued(a: Piece, b: Piece) -> Piece? {
  both = [a, b].sorted_by(it => it.number)
  portion: Portion = match Zone.all.filter(zone => both.any(it => it.portion.has(zone))) {
    [:head, :middle, :tail] => :whole
    [:head, :middle] => :head_and_middle
    [:middle, :tail] => :middle_and_tail
    else => return none
  }

  var result = Piece { number: both[0].number, bone: a.bone, side: a.side, portion }
  for it in both {
    if it.side != :unknown { result.side = it.side }
    if it.maturity != :unknown { result.maturity = it.maturity }
    if it.dimension() == result.dimension() { result.measurement = it.measurement }
  }

  if both.any(it => it.maturity != :unknown and it.maturity != result.maturity) {
    result.maturity = :unknown
  }

  result.note = both.map(it => it.note).filter(note => note != "").join("; ")
  result
}

// How any of these pieces is linked to any of those, where a fit outranks articulation.
pub fn bond_between(these: [Int], those: [Int], links: [Link]) -> Bond? {
  between = links.filter(link => these.any(a => those.any(b => link.has(a) and link.has(b))))
  if between.any(link => link.bond == :fit) { :fit } else { between.first()?.bond }
}
