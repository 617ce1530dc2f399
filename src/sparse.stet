// Solves sparse, complex, symmetric systems of equations, by factoring them as L D Lᵀ.
//
// Iterative methods converge badly on a harbor that resonates, which is the case of interest, so
// this is a direct one. Unknowns are eliminated in the order of their numbers.
import ./complex { Complex }

pub data Entry { index: Size, value: Complex }

// One row of a symmetric matrix, with only the entries that lie left of the diagonal.
pub data Row { left: List<Entry>, diagonal: Complex }

// No answer was found that satisfies the equations.
pub data Unsolved {}

// The largest error left in any equation, as a share of the largest value on the right side.
const tolerance = 1e-9

// Rows are never swapped, since that would fill the factors in. A smaller pivot is replaced by
// this one, and refining the answer makes up for the change. It suits entries of about 1.
const smallest_pivot = 1e-8
const max_refinements = 8

pub type Solver {
  rows: List<Row>,
  columns: List<List<Entry>>,     // L, below its diagonal
  inverse_pivots: List<Complex>,  // the inverse of D
}

pub fn Solver.new(take rows: List<Row>) -> Solver {
  require every index, row in rows { row.left.all(entry => entry.index < index) }

  var columns = List.filled(rows.size, List<Entry>()), inverse_pivots = List<Complex>()
  var tree = EliminationTree.new(rows.size), dense_row = List.filled(rows.size, complex.zero)
  for index, row in rows {
    for entry in row.left { dense_row[entry.index] += entry.value }

    var pivot = row.diagonal
    for column in reverse tree.add_row(index, row) {
      value = replace(edit dense_row[column], complex.zero)
      subtract_multiple(edit dense_row, columns[column], value)
      multiplier = value * inverse_pivots[column]
      pivot -= multiplier * value
      columns[column].push(Entry { index, value: multiplier })
    }

    if pivot.abs() < smallest_pivot { pivot = Complex { re: smallest_pivot } }
    inverse_pivots.push(complex.one / pivot)
  }

  Solver { rows, columns, inverse_pivots }
}

// Every answer is put back into the equations before it's returned.
pub fn Solver.solve(self, right_side: [Complex]) -> List<Complex> {
  require right_side.size == @rows.size

  allowed_error = tolerance * (right_side.map(value => value.abs()).max() else 0.0)
  var answer = @substitute(right_side)
  for _ in 0..max_refinements {
    errors = @residual(answer, right_side)
    if errors.all(error => error.abs() <= allowed_error) { return answer }
    for index, correction in @substitute(errors) { answer[index] += correction }
  }

  fail Unsolved {}
}

fn Solver.substitute(self, right_side: [Complex]) -> List<Complex> {
  var values = copy right_side
  for index, column in @columns { subtract_multiple(edit values, column, values[index]) }
  for index, column in reverse @columns {
    var value = values[index] * @inverse_pivots[index]
    for entry in column { value -= entry.value * values[entry.index] }
    values[index] = value
  }

  values
}

fn Solver.residual(self, answer: [Complex], right_side: [Complex]) -> List<Complex> {
  var errors = copy right_side
  for index, row in @rows {
    errors[index] -= row.diagonal * answer[index]
    for entry in row.left { errors[index] -= entry.value * answer[entry.index] }
    subtract_multiple(edit errors, row.left, answer[index])
  }

  errors
}

fn subtract_multiple(edit values: [Complex], entries: [Entry], factor: Complex) {
  for entry in entries { values[entry.index] -= entry.value * factor }
}

// Predicts where L has entries. A column's parent is the first row that has an entry in it.
type EliminationTree { parents: List<Size?>, last_visitors: List<Size?> }

fn EliminationTree.new(size: Size) -> EliminationTree {
  EliminationTree { parents: List.filled(size, none), last_visitors: List.filled(size, none) }
}

// Returns the columns in which this row of L has entries, each before those that it depends on.
fn EliminationTree.add_row(edit self, index: Size, row: Row) -> List<Size> {
  var columns = List<Size>()
  for entry in row.left {
    path_start = columns.size
    var column = entry.index
    while column != index and @last_visitors[column] != index {
      @last_visitors[column] = index
      columns.push(column)
      parent = @parents[column] else index
      @parents[column] = parent
      column = parent
    }

    columns[path_start..].reverse()
  }

  columns
}
