import random

fn random_complex(edit rng: random.Rng) -> Complex {
  Complex { re: rng.float() - 0.5, im: rng.float() - 0.5 }
}

test "recovers the answer from which a random system was made" (seed: u32, size_choice: u8) {
  size = Int(size_choice) % 40
  var rng = random.new(seed), rows = List<Row>()
  expected = List.filled_by(size, _ => random_complex(edit rng))
  var right_side = List.filled(size, complex.zero)
  for row in 0..size {
    var left = List<Entry>()
    for column in 0..row {
      if rng.below(6) > 0 { continue }
      value = random_complex(edit rng)
      left.push(Entry { index: column, value })
      right_side[row] += value * expected[column]
      right_side[column] += value * expected[row]
    }

    rng.shuffle(edit left)
    diagonal = random_complex(edit rng)
    right_side[row] += diagonal * expected[row]
    rows.push(Row { left, diagonal })
  }

  answer = Solver.new(rows).solve(right_side)
  expect answer.size == size
  for index, value in answer { expect (value - expected[index]).abs() < 1e-6 }
}

// Returns the matrix [a 1; 1 b].
fn pair(a: F64, b: F64) -> Solver {
  Solver.new([
    Row { left: [], diagonal: Complex { re: a } },
    Row { left: [Entry { index: 0, value: complex.one }], diagonal: Complex { re: b } },
  ])
}

test "a pivot of zero doesn't spoil the answer" {
  answer = pair(0.0, 0.0).solve([Complex { re: 2.0 }, Complex { im: 3.0 }])
  expect (answer[0] - Complex { im: 3.0 }).abs() < 1e-8
  expect (answer[1] - Complex { re: 2.0 }).abs() < 1e-8
}

test "equations with no answer are refused" {
  expect pair(1.0, 1.0).solve([complex.one, complex.zero]) fails Unsolved {}
  expect pair(F64.nan(), 1.0).solve([complex.one, complex.zero]) fails Unsolved {}
}

test "the check on an answer is as strict for small numbers as for large ones" {
  size = Complex { re: each(1e-12, 1.0, 1e12) }
  expect pair(1.0, 1.0).solve([size, size * 1.000001]) fails Unsolved {}
  expect (pair(0.3, 0.7).solve([size * 1.3, size * 1.7])[0] / size - complex.one).abs() < 1e-8
}
