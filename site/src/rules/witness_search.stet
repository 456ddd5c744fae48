// Looks for the largest clique, meaning pieces that all clash with each other, by branch and bound.
// Nothing here is proved, since witnesses.stet checks the answer.
import ./clashes { Clashes }

// The search stops after this many steps, with the best clique so far, so that the page can't hang.
const max_steps = 5000

type Search { chosen: List<Size> = [], best: List<Size> = [], steps: Int = 0 }

pub fn largest_clique(clashes: Clashes, take candidates: List<Size>) -> List<Size> {
  candidates.sort_by(position => -clashes.count_for(position))
  var search = Search {}
  search.extend(clashes, candidates)
  search.best.sorted()
}

// Every candidate clashes with all the pieces that have been chosen.
fn Search.extend(edit self, clashes: Clashes, candidates: [Size]) {
  if @chosen.size > @best.size { @best = copy @chosen }
  @steps += 1

  // A clique can take only one piece from each heap, which limits how far it can still grow.
  var heaps = compatible_heaps(clashes, candidates)
  while @chosen.size + heaps.size > @best.size and @steps < max_steps {
    heap = heaps.pop() else return
    for position in heap {
      @chosen.push(position)
      @extend(
        clashes,
        heaps.flat_map(rest => rest.filter(other => clashes.between(position, other))),
      )
      @chosen.pop()
      if @chosen.size + heaps.size < @best.size or @steps >= max_steps { return }
    }
  }
}

// Sorts the pieces into heaps, none of which has a clash in it.
fn compatible_heaps(clashes: Clashes, positions: [Size]) -> List<List<Size>> {
  var heaps = List<List<Size>>()
  for position in positions {
    found = heaps.find_where(heap => not heap.any(other => clashes.between(position, other)))
    if found is some(index) { heaps[index].push(position) } else { heaps.push([position]) }
  }

  heaps
}
