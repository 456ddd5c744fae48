// What a preparator knows about two pieces, and the sets that such knowledge makes.
import ./meaning { are_connected }
import ./piece { Piece }

pub table Bond | label: Str          | verb: Str {
  fit          | "Fits at the break" | "fits"
  articulated  | "Lay articulated"   | "lay articulated with"
}

// A link knows its pieces by their numbers, and means the same either way round.
pub data Link { first: Int, second: Int, bond: Bond } where first != second

pub fn Link.has(self, number: Int) -> Bool { @first == number or @second == number }

pub fn Link.other_than(self, number: Int) -> Int {
  if @first == number { @second } else { @first }
}

pub fn Link.pair(self) -> (Int, Int) { (min(@first, @second), max(@first, @second)) }

pub fn fits(links: [Link]) -> List<Link> { links.filter(link => link.bond == :fit) }

// For each piece, the position of the first one that it's connected to, which may be itself.
pub fn leaders(pieces: [Piece], links: [Link]) -> List<Size> {
  claim result.size == pieces.size
  claim every leader in result { leader < pieces.size and result[leader] == leader }
  claim if pieces.all_distinct(piece => piece.number) { follow_links(result, pieces, links) }

  var found = List.filled_by(pieces.size, at => Size(at))
  for at, link in links {
    invariant if pieces.all_distinct(piece => piece.number) {
      follow_links(found, pieces, links[..at])
    }

    one = found[position_of(link.first, pieces)]
    other = found[position_of(link.second, pieces)]
    if one != other {
      found = found.map(leader => if leader == max(one, other) { min(one, other) } else { leader })
    }
  }

  found
}

// Two pieces have the same leader just when they're connected.
spec fn follow_links(found: [Size], pieces: [Piece], links: [Link]) -> Bool {
  found.size == pieces.size and every i, a in pieces {
    every j, b in pieces {
      (found[i] == found[j]) == are_connected(links, a.number, b.number)
    }
  }
}

fn position_of(number: Int, pieces: [Piece]) -> Size {
  pieces.find_where(piece => piece.number == number) else panic("a link's pieces are in the crate")
}

// The fewest links that lead from one piece to another, each turned to point that way.
pub fn route(from: Int, to: Int, links: [Link]) -> List<Link> {
  steps = links + links.map(link => Link { ..link, first: link.second, second: link.first })

  // For each piece that's been reached, the step from it toward the end.
  var onward = Map<Int, Link>(), latest = Set.of([to])
  while not latest.has(from) {
    var next = Set<Int>()
    for step in steps {
      if latest.has(step.second) and step.first != to and not onward.has(step.first) {
        onward[step.first] = step
        next.add(step.first)
      }
    }

    if next.is_empty() { panic("the two pieces are connected") }
    latest = next
  }

  var found = List<Link>()
  while onward.get(found.last()?.second else from) is some(step) { found.push(step) }
  found
}

// Whatever is the same at both ends of every link is the same for any two connected pieces.
pub proof fn carries_over<T: Exact>(links: [Link], fact: fn(Int) -> T, a: Int, b: Int) {
  require every link in links { fact(link.first) == fact(link.second) }
  claim if are_connected(links, a, b) { fact(a) == fact(b) }
}

pub proof fn links_connect(links: [Link]) {
  claim every link in links {
    are_connected(links, link.first, link.second) and are_connected(links, link.second, link.first)
  }
}

pub proof fn connections_chain(links: [Link]) {
  claim every a: Int {
    every b: Int { are_connected(links, a, b) == are_connected(links, b, a) }
  }

  claim every a: Int {
    every b: Int {
      every c: Int {
        if are_connected(links, a, b) and are_connected(links, b, c) { are_connected(links, a, c) }
      }
    }
  }

  if links.size > 0 { connections_chain(links[..links.size - 1]) }
}

pub proof fn fewer_links_connect_less(fewer: [Link], links: [Link]) {
  require every link in fewer { links.has(link) }
  claim every a: Int {
    every b: Int {
      if are_connected(fewer, a, b) { are_connected(links, a, b) }
    }
  } by {
    connections_chain(links)
    links_connect(links)
    carries_over(fewer, number => are_connected(links, a, number), a, b)
  }
}
