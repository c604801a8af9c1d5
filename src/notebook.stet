// The player's guesses. Nothing in the game reads them, so a wrong mark costs nothing.
import bytes { Bytes }
import ./fork { Visit }
import ./guides { Guide, Pattern, Route }

// What a mark is about: that a path is safe, that a guide follows a pattern, or that the answer at
// a position in the transcript was true.
pub type Cell = route(Route) | role(Guide, Pattern) | answer(Size)

pub type Mark = blank | yes | no | maybe

// The cursor's `column` is kept while it passes through shorter rows.
pub type Notebook { marks: Map<Cell, Mark> = Map(), row: Size = 0, column: Size = 0 }

pub Notebook is Bytes

pub fn Notebook.new() -> Notebook { Notebook {} }

// The cells in the order that they're drawn.
fn grid(visit: Visit) -> List<List<Cell>> {
  var rows = List<List<Cell>>()
  for route in visit.fork.routes() { rows.push([:route(route)]) }
  for pattern in visit.fork.posted {
    rows.push(visit.fork.guides().map(guide => Cell.role(guide, pattern)))
  }

  for at in 0..visit.heard.size { rows.push([:answer(at)]) }
  rows
}

pub fn Notebook.cursor(self, visit: Visit) -> Cell {
  rows = grid(visit)
  rows[@row][min(@column, rows[@row].size - 1)]
}

pub fn Notebook.mark(self, cell: Cell) -> Mark { @marks.get(cell) else :blank }

// The cursor wraps around at each edge.
pub fn Notebook.move(edit self, visit: Visit, down: Int, right: Int) {
  rows = grid(visit)
  @row = (@row + down).floor_mod(rows.size)
  if rows[@row].size > 1 { @column = (@column + right).floor_mod(rows[@row].size) }
}

pub fn Notebook.cycle(edit self, visit: Visit) {
  cell = @cursor(visit)
  @marks[cell] = match @mark(cell) {
    :blank => :yes
    :yes => :no
    :no => :maybe
    :maybe => :blank
  }
}

// Crossing out is the commonest mark, so it has a key of its own.
pub fn Notebook.cross_out(edit self, visit: Visit) {
  cell = @cursor(visit)
  @marks[cell] = if @mark(cell) == :no { :blank } else { :no }
}
