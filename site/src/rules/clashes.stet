// Which pieces clash, laid out for the searches, which know pieces by their positions.
import ./sets { Sets }

pub type Clashes { pub readonly size: Size, cells: List<Bool>, counts: List<Int> }

pub fn Clashes.new(sets: Sets) -> Clashes {
  size = sets.members.size
  var cells = List<Bool>()
  for a in sets.members {
    for b in sets.members { cells.push(sets.clash(a, b)) }
  }

  counts = List.filled_by(size, row => cells[row * size..(row + 1) * size].count(cell => cell))
  Clashes { size, cells, counts }
}

pub fn Clashes.between(self, a: Size, b: Size) -> Bool { @cells[a * @size + b] }

pub fn Clashes.count_for(self, position: Size) -> Int { @counts[position] }
