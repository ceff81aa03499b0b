import random

fn table_of(whole: Int, parts: [List<Int>], avoiding: [Int] = []) -> Table {
  Table {
    whole: Nat.from_u64(u64(whole)),
    columns: parts[0].size,
    parts: parts.map(row => row.map(part => Nat.from_u64(u64(part)))),
    avoids_spare: List.filled_by(parts.size, row => avoiding.has(row)),
  }
}

fn cells_above_zero(parts: [List<Int>]) -> List<Cell> {
  var cells = List<Cell>()
  for row, numbers in parts {
    for column, part in numbers {
      if part > 0 { cells.push(Cell { row, column }) }
    }
  }

  cells
}

test "the first cell in the order goes up, and decides the others" {
  halves: List<List<Int>> = [[1, 1], [1, 1]]
  var order = cells_above_zero(halves)
  expect choose(table_of(2, halves), order) == [[true, false], [false, true]]
  order.swap(0, 1)
  expect choose(table_of(2, halves), order) == [[false, true], [true, false]]
}

test "a table of zeros stays as it is" {
  expect choose(table_of(5, [[0, 0]]), []) == [[false, false]]
}

test "an avoided spare stays down, even if it's first in the order" {
  halves: List<List<Int>> = [[1, 1], [1, 1]]
  order = cells_above_zero(halves).reversed()
  expect choose(table_of(2, halves, avoiding: [1]), order) == [[false, true], [true, false]]
}

test "if an avoided spare has to go up, the order says which" {
  thirds: List<List<Int>> = [[1, 2], [1, 2], [1, 2]]
  table = table_of(3, thirds, avoiding: [1, 2])
  var order = cells_above_zero(thirds)
  expect choose(table, order) == [[false, true], [true, false], [false, true]]
  order.swap(0, 4)
  expect choose(table, order) == [[false, true], [false, true], [true, false]]
}

// The last row and column make each total whole.
fn random_parts(edit rng: random.Rng, rows: Int, columns: Int, whole: Int) -> List<List<Int>> {
  var parts = List<List<Int>>()
  for _ in 1..rows {
    row = List.filled_by(columns - 1, _ => rng.below(whole))
    parts.push(row + [(-row.sum()).floor_mod(whole)])
  }

  parts + [List.filled_by(columns, column => (-parts.sum(row => row[column])).floor_mod(whole))]
}

// Tries every rounding, from the most preferred down, and picks the first that leaves fewest out.
fn best_of_all(
  whole: Int,
  parts: [List<Int>],
  order: [Cell],
  avoiding: [Int] = [],
) -> List<List<Bool>> {
  var best: (Int, List<List<Bool>>)? = none
  for choices in reverse 0..1 << order.size {
    var change = parts.map(row => row.map(part => -part))
    for at, cell in order.reversed() {
      change[cell.row][cell.column] += whole * ((choices >> at) & 1)
    }

    if change.all(row => row.sum() == 0)
        and every column in 0..parts[0].size { change.sum(row => row[column]) == 0 } {
      is_up = change.map(row => row.map(amount => amount > 0))
      left_out = avoiding.count(row => is_up[row].last() == true)
      if left_out == 0 { return is_up }
      if left_out < (best?.0 else Int.max_value()) { best = (left_out, is_up) }
    }
  }

  (best else panic("no rounding keeps the totals")).1
}

type Side = Int where 2 <= it <= 4
type Whole = Int where 2 <= it <= 5

test "agrees with trying every rounding" (seed: u64, rows: Side, columns: Side, whole: Whole) {
  var rng = random.new(seed)
  parts = random_parts(edit rng, rows, columns, whole)
  var order = cells_above_zero(parts)
  rng.shuffle(edit order)
  expect choose(table_of(whole, parts), order) == best_of_all(whole, parts, order)
}

test "avoids as many spares as trying every rounding does" (seed: u64, rows: Side, whole: Whole) {
  var rng = random.new(seed), avoiding = List<Int>()
  parts = random_parts(edit rng, rows, each(2, 3), whole)
  var order = cells_above_zero(parts)
  rng.shuffle(edit order)
  for row in 0..rows {
    if rng.below(2) == 0 { avoiding.push(row) }
  }

  expect choose(table_of(whole, parts, avoiding), order)
    == best_of_all(whole, parts, order, avoiding)
}

test "if no row avoids its spare, avoiding changes nothing" (
  seed: u64,
  rows: Side,
  columns: Side,
  whole: Whole,
) {
  var rng = random.new(seed)
  parts = random_parts(edit rng, rows, columns, whole)
  table = table_of(whole, parts)
  first = first_rounding(table, cells_above_zero(parts))
  var grid = copy first
  grid.avoid(table)
  expect grid == first
}
