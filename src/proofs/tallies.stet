// Sums over a rectangle of cells, for claims that count cells or their sides.

pub spec fn tally(width: Int, height: Int, amount: fn(Int, Int) -> Int) -> Int {
  range_list(0, height).sum(y => range_list(0, width).sum(x => amount(x, y)))
}

pub proof fn tally_same(width: Int, height: Int, a: fn(Int, Int) -> Int, b: fn(Int, Int) -> Int) {
  require every x in 0..width {
    every y in 0..height { a(x, y) == b(x, y) }
  }

  claim tally(width, height, a) == tally(width, height, b)
}

pub proof fn tally_adds(
  width: Int,
  height: Int,
  a: fn(Int, Int) -> Int,
  b: fn(Int, Int) -> Int,
  both: fn(Int, Int) -> Int,
) {
  require every x in 0..width {
    every y in 0..height { both(x, y) == a(x, y) + b(x, y) }
  }

  claim tally(width, height, both) == tally(width, height, a) + tally(width, height, b)
}

pub proof fn tally_keeps_sign(width: Int, height: Int, sign: Int, amount: fn(Int, Int) -> Int) {
  require every x in 0..width {
    every y in 0..height { amount(x, y) == 0 or amount(x, y) == sign }
  }

  claim if sign >= 0 {
    tally(width, height, amount) >= 0
  } else {
    tally(width, height, amount) <= 0
  }
}

// Counting the rows' cells that have a value is the same as counting it in one list of them all.
pub proof fn tally_counts(
  cells: [Size],
  width: Int,
  height: Int,
  value: Int,
  amount: fn(Int, Int) -> Int,
) {
  require width >= 0, height >= 0, height * width <= cells.size
  require every x in 0..width {
    every y in 0..height { amount(x, y) == Int(cells[y * width + x] == value) }
  }

  claim tally(width, height, amount) == cells[..height * width].count(cell => cell == value)

  if height > 0 {
    (y, start) = (height - 1, (height - 1) * width)
    tally_counts(cells, width, y, value, amount)
    prove every done in 0..width + 1 {
      range_list(0, done).sum(x => amount(x, y)) + cells[..start].count(cell => cell == value)
        == cells[..start + done].count(cell => cell == value)
    }
  }
}

// An amount that's the same all over a box, and 0 outside it.
pub proof fn tally_of_box(
  width: Int,
  height: Int,
  left: Int,
  top: Int,
  right: Int,
  bottom: Int,
  each: Int,
  amount: fn(Int, Int) -> Int,
) {
  require 0 <= left <= right <= width, 0 <= top <= bottom <= height
  require every x in 0..width {
    every y in 0..height {
      amount(x, y) == if left <= x < right and top <= y < bottom { each } else { 0 }
    }
  }

  claim tally(width, height, amount) == (right - left) * each * (bottom - top)

  prove every y in 0..height {
    range_list(0, width).sum(x => amount(x, y))
      == if top <= y < bottom { (right - left) * each } else { 0 }
  } by {
    sum_of_stretch(width, left, right, if top <= y < bottom { each } else { 0 }, x => amount(x, y))
  }

  sum_of_stretch(
    height,
    top,
    bottom,
    (right - left) * each,
    y => range_list(0, width).sum(x => amount(x, y)),
  )
}

proof fn sum_of_stretch(size: Int, from: Int, to: Int, each: Int, amount: fn(Int) -> Int) {
  require 0 <= from <= to <= size
  require every at in 0..size {
    amount(at) == if from <= at < to { each } else { 0 }
  }

  claim range_list(0, size).sum(amount) == (to - from) * each

  if size > 0 {
    sum_of_stretch(size - 1, min(from, size - 1), min(to, size - 1), each, amount)
  }
}
