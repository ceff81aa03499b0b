import random

fn table_of(whole: Int, parts: [List<Int>]) -> Table {
  Table {
    whole: Nat.from_u64(u64(whole)),
    columns: parts[0].size,
    parts: parts.map(row => row.map(part => Nat.from_u64(u64(part)))),
  }
}

fn cells_above_zero(parts: [List<Int>]) -> List<Cell> {
  var cells = List<Cell>()
  for row, numbers in parts {
    for column, part in numbers {
      if part > 0 { cells.push(Cell { row, column }) }
    }
  }

  cells
}

test "the first cell in the order goes up, and decides the others" {
  halves: List<List<Int>> = [[1, 1], [1, 1]]
  var order = cells_above_zero(halves)
  expect choose(table_of(2, halves), order) == [[true, false], [false, true]]
  order.swap(0, 1)
  expect choose(table_of(2, halves), order) == [[false, true], [true, false]]
}

test "a table of zeros stays as it is" {
  expect choose(table_of(5, [[0, 0]]), []) == [[false, false]]
}

// The last row and column make each total whole.
fn random_parts(edit rng: random.Rng, rows: Int, columns: Int, whole: Int) -> List<List<Int>> {
  var parts = List<List<Int>>()
  for _ in 1..rows {
    row = List.filled_by(columns - 1, _ => rng.below(whole))
    parts.push(row + [(-row.sum()).floor_mod(whole)])
  }

  parts + [List.filled_by(columns, column => (-parts.sum(row => row[column])).floor_mod(whole))]
}

// Tries every rounding, from the most preferred down.
fn best_of_all(whole: Int, parts: [List<Int>], order: [Cell]) -> List<List<Bool>> {
  for choices in reverse 0..1 << order.size {
    var change = parts.map(row => row.map(part => -part))
    for at, cell in order.reversed() {
      change[cell.row][cell.column] += whole * ((choices >> at) & 1)
    }

    if change.all(row => row.sum() == 0)
        and every column in 0..parts[0].size { change.sum(row => row[column]) == 0 } {
      return change.map(row => row.map(amount => amount > 0))
    }
  }

  panic("no rounding keeps the totals")
}

type Side = Int where 2 <= it <= 4
type Whole = Int where 2 <= it <= 5

test "agrees with trying every rounding" (seed: u64, rows: Side, columns: Side, whole: Whole) {
  var rng = random.new(seed)
  parts = random_parts(edit rng, rows, columns, whole)
  var order = cells_above_zero(parts)
  rng.shuffle(edit order)
  expect choose(table_of(whole, parts), order) == best_of_all(whole, parts, order)
}
