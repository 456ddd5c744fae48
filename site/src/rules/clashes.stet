// Which pieces clash, worked out once for the searches, which know pieces by their positions.
import ./piece { Piece, are_incompatible }
import ./proportions { Allowance }

pub type Clashes { pub readonly size: Size, cells: List<Bool>, counts: List<Int> }

pub fn Clashes.new(pieces: [Piece], allowance: Allowance) -> Clashes {
  size = pieces.size
  var cells = List.filled(size * size, false)
  for later in 0..size {
    for earlier in 0..later {
      if are_incompatible(pieces[earlier], pieces[later], allowance) {
        cells[earlier * size + later] = true
        cells[later * size + earlier] = true
      }
    }
  }

  counts = List.filled_by(size, row => cells[row * size..(row + 1) * size].count(cell => cell))
  Clashes { size, cells, counts }
}

pub fn Clashes.between(self, a: Size, b: Size) -> Bool { @cells[a * @size + b] }

pub fn Clashes.count_for(self, position: Size) -> Int { @counts[position] }
