// Finds one template in a stream, by the SPRING method of Sakurai, Faloutsos and Yamamuro ("Stream
// Monitoring under the Time Warping Distance", ICDE 2007).
//
// An alignment pairs samples with the template's points, in order, and may repeat either. Its cost
// is the sum of the squared differences of its pairs.

// The samples from start up to but not including end, and the cost of aligning them with a
// template.
pub data Stretch { start: Int, end: Int, distance: F64 }

// An alignment that runs from the sample at start to the newest one.
data Cell { start: Int, cost: F64 }

pub type Matcher {
  shape: List<F64>,
  pub readonly limit: F64,
  // The position of the next sample.
  pub readonly position: Int,
  // For each point of the shape, the cheapest alignment that ends there, or none if it can't become
  // a match. The column stops at its last live cell, so a stream that looks nothing like the shape
  // takes almost no work. Alignments never cross, so that last cell has the earliest start.
  column: List<Cell?>,
  // The best match so far, which is held while an alignment that overlaps it is still cheaper.
  pub readonly candidate: Stretch?,
}

pub fn Matcher.new(take shape: List<F64>, limit: F64, position: Int) -> Matcher {
  require not shape.is_empty()

  Matcher { shape, limit, position, column: [], candidate: none }
}

// Takes the next sample, and returns the matches that it settles, in order. There can be two: the
// one that was being held, and one that ends with this sample.
pub fn Matcher.step(edit self, sample: F64) -> List<Stretch> {
  @advance(sample)

  var settled = List<Stretch>()
  if @take_settled() is some(held) { settled.push(held) }
  @capture()
  if @take_settled() is some(newest) { settled.push(newest) }
  settled
}

// Gives up on every unfinished alignment, which settles the candidate.
pub fn Matcher.flush(edit self) -> Stretch? {
  @column.clear()
  @take_settled()
}

// No match that's returned from now on starts before this position.
pub fn Matcher.undecided_from(self) -> Int {
  live = @earliest_live_start()
  if @candidate is some(held) { min(held.start, live) } else { live }
}

// Replaces the column with the one for the next sample.
fn Matcher.advance(edit self, sample: F64) {
  // An alignment may begin at any sample, at no cost.
  var below: Cell? = Cell { start: @position, cost: 0.0 }, diagonal: Cell? = none
  for row, point in @shape {
    if row == @column.size {
      if below is none and diagonal is none { break }
      @column.push(none)
    }

    // In this order, a tie goes to the latest start, which leaves out a flat lead-in.
    left = @column[row]
    best = cheaper(cheaper(below, diagonal), left)
    below = extended(best, sample - point, @limit, @candidate)
    diagonal = left
    @column[row] = below
  }

  trim(edit @column)
  @position += 1
}

// Makes the alignment that has reached the shape's last point the candidate, if there is one. It
// would have been dropped by now if it weren't better than the candidate that it replaces.
fn Matcher.capture(edit self) {
  if @column.size < @shape.size { return }
  whole = @column[@shape.size - 1] else return
  candidate = Stretch { start: whole.start, end: @position, distance: whole.cost }
  @candidate = candidate
  for edit slot in @column {
    if slot is some(cell) and loses_to(cell, candidate) { slot = none }
  }

  trim(edit @column)
}

// Removes the candidate and returns it, if no live alignment overlaps it.
fn Matcher.take_settled(edit self) -> Stretch? {
  candidate = try @candidate
  if @earliest_live_start() < candidate.end { return none }
  @candidate.take()
}

fn Matcher.earliest_live_start(self) -> Int {
  if @column.last() is some(some(cell)) { cell.start } else { @position }
}

// Prefers the first on a tie.
fn cheaper(first: Cell?, second: Cell?) -> Cell? {
  a = first else return second
  b = second else return first
  if b.cost < a.cost { b } else { a }
}

// Adds one pair to an alignment, or returns none if it could then never be a match.
fn extended(from: Cell?, difference: F64, limit: F64, candidate: Stretch?) -> Cell? {
  before = try from
  cell = Cell { start: before.start, cost: before.cost + difference * difference }
  if candidate is some(held) and loses_to(cell, held) { return none }
  if cell.cost <= limit { cell } else { none }
}

// Costs only grow, so an alignment that overlaps the candidate and has caught up with it has lost.
// The paper keeps such cells until the candidate is reported, where they hide later alignments.
fn loses_to(cell: Cell, candidate: Stretch) -> Bool {
  cell.start < candidate.end and not (cell.cost < candidate.distance)
}

fn trim(edit column: List<Cell?>) {
  while column.last() is some(none) { _ = column.pop() }
}
