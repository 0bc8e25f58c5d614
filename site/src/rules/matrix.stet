// A square matrix, with just enough algebra to settle a net.
pub type Matrix { size: Size, cells: List<F64> }

pub fn Matrix.diagonal(size: Size, value: F64) -> Matrix {
  var matrix = Matrix { size, cells: List.filled(size * size, 0.0) }
  for i in 0..size { matrix.add(i, i, value) }
  matrix
}

fn Matrix.at(self, row: Int, column: Int) -> F64 { @cells[row * @size + column] }

pub fn Matrix.add(edit self, row: Int, column: Int, value: F64) {
  @cells[row * @size + column] += value
}

// Solves `matrix * x = values` by Gaussian elimination. The matrix has to be symmetric and positive
// definite, which is why no rows need swapping.
pub fn solve(take matrix: Matrix, take values: List<F64>) -> List<F64> {
  for pivot in 0..matrix.size {
    for row in pivot + 1..matrix.size {
      factor = matrix.at(row, pivot) / matrix.at(pivot, pivot)
      if factor == 0.0 { continue }
      for column in pivot..matrix.size {
        matrix.add(row, column, -factor * matrix.at(pivot, column))
      }

      values[row] -= factor * values[pivot]
    }
  }

  for row in reverse 0..matrix.size {
    for column in row + 1..matrix.size { values[row] -= matrix.at(row, column) * values[column] }
    values[row] /= matrix.at(row, row)
  }

  values
}

test "solves three equations" {
  matrix = Matrix { size: 3, cells: [4.0, 2.0, 0.0, 2.0, 5.0, 2.0, 0.0, 2.0, 3.0] }
  expect solve(matrix, [0.0, -2.0, 5.0]) == [1.0, -2.0, 3.0]
}
