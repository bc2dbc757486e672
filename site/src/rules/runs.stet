// How one layer of the map differs from another, in little room.
import ./grid { Cell, Layer, cell_count }

type Length = Int where 1 <= it <= cell_count

// This many cells on end, which all take one value, or stay as they were if that's none.
pub data Run<T> { length: Length, value: T? }

// They go over the whole map, in the order of its cells.
pub type Runs<T> = List<Run<T>> where it.sum(run => run.length) == cell_count

spec fn length_of<T>(runs: [Run<T>]) -> Int { runs.sum(run => run.length) }

// What the run that goes over a cell says of it.
pub spec fn value_at<T: Copy + Owned>(runs: [Run<T>], cell: Cell) -> T? {
  if runs.is_empty() { return none }
  earlier = runs[..runs.size - 1]
  if cell >= length_of(earlier) { runs[runs.size - 1].value } else { value_at(earlier, cell) }
}

// A float that isn't a number isn't equal even to itself.
pub spec fn is_same<T: Equal + Copy + Owned>(a: T, b: T) -> Bool { identical(a, b) or a == b }

pub fn between<T: Equal + Copy + Owned>(before: Layer<T>, after: Layer<T>) -> Runs<T> {
  claim every cell: Cell {
    is_same(value_at(result, cell) else before[cell], after[cell])
  }

  var runs = List<Run<T>>(), run = Run<T> { length: 1, value: change_at(before, after, 0) }
  for cell in 1..cell_count {
    invariant length_of(runs) + run.length == cell
    invariant every done: Cell {
      value = if done < length_of(runs) { value_at(runs, done) } else { run.value }
      done >= cell or is_same(value else before[done], after[done])
    }

    value = change_at(before, after, cell)
    if value == run.value {
      run.length += 1
    } else {
      runs.push(replace(edit run, Run { length: 1, value }))
    }
  }

  runs.push(run)
  runs
}

fn change_at<T: Equal + Copy + Owned>(before: Layer<T>, after: Layer<T>, cell: Cell) -> T? {
  if before[cell] == after[cell] { none } else { some(after[cell]) }
}

pub fn apply<T: Copy + Owned>(edit layer: Layer<T>, runs: Runs<T>) {
  claim never panics
  claim every cell: Cell {
    identical(layer[cell], value_at(runs, cell) else (old layer)[cell])
  }

  var first = 0
  for k, run in runs {
    invariant first == length_of(runs[..k])
    invariant every cell: Cell {
      value = if cell < first { value_at(runs[..k], cell) } else { none }
      identical(layer[cell], value else (old layer)[cell])
    }

    if run.value is some(value) {
      for cell in first..first + run.length { layer[cell] = value }
    }

    first += run.length
  }
}

// ## Some of the map's cells

pub data Area { runs: Runs<Bool> }

pub fn Area.new(cells: [Cell]) -> Area {
  var is_inside: Layer<Bool> = nowhere()
  for cell in cells { is_inside[cell] = true }
  Area { runs: between(nowhere(), is_inside) }
}

// Whether each cell of the map is in it.
pub fn Area.layer(self) -> Layer<Bool> {
  var is_inside: Layer<Bool> = nowhere()
  apply(edit is_inside, @runs)
  is_inside
}

fn nowhere() -> Layer<Bool> { List.filled(cell_count, false) }
