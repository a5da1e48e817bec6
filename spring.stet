// Finds one template in a stream, by the SPRING method of Sakurai, Faloutsos and Yamamuro ("Stream
// Monitoring under the Time Warping Distance", ICDE 2007).
//
// An alignment pairs samples with the template's points, in order, and may repeat either. Its cost
// is the sum of the squared differences of its pairs.

import ./warping {
  are_finite, can_cut, can_start_later, distance, earliest_closer, is_cost, is_in_sight, square,
  stays_in_sight,
}

part proofs/spring

// The samples from start up to but not including end, and the cost of aligning them with a
// template.
pub data Stretch { start: Int, end: Int, distance: F64 }

// An alignment that runs from the sample at start to the newest one.
data Cell { start: Int, cost: F64 }

pub type Matcher {
  pub readonly shape: List<F64>,
  pub readonly limit: F64,
  // The most samples that a match may have.
  pub readonly longest: Int?,
  // The position of the next sample.
  pub readonly position: Int,
  // For each point of the shape, the cheapest alignment that ends there, or none if it can't become
  // a match. The column stops at its last live cell, so a stream that looks nothing like the shape
  // takes almost no work. Alignments never cross, so that last cell has the earliest start.
  column: List<Cell?>,
  // The best match so far, which is held while an alignment that overlaps it is still cheaper.
  pub readonly candidate: Stretch?,
  // The rest exist only in proofs. These are every sample so far, and every match that it returned.
  pub readonly stream: ProofOnly<List<F64>>,
  pub readonly settled: ProofOnly<List<Stretch>> = proof_only([]),
  // Its position when it was made, or was last flushed.
  pub readonly opened_at: ProofOnly<Int>,
  // The same, or its position when it last settled a match if that's later. An alignment that
  // started before that may have been hidden by one which then lost.
  clear_from: ProofOnly<Int>,
}
  claim 0 < @shape.size and @column.size <= @shape.size and @position >= 0
  claim if @longest is some(longest) { longest >= 1 }
  claim is_trimmed(@column) and never_cross(@column)
  claim every slot in @column {
    if slot is some(cell) { 0 <= cell.start < @position and cell.cost <= @limit }
  }

  claim every slot in @column {
    if slot is some(cell) and @candidate is some(held) { not loses_to(cell, held) }
  }

  claim if @candidate is some(held) {
    0 <= held.start < held.end <= @position and held.distance <= @limit
  }

  claim every stretch in @settled { stretch.start < stretch.end <= @position }

  // Nothing that it holds is too long.
  claim every slot in @column {
    if slot is some(cell) { fits(@position - cell.start, @longest) }
  }

  claim if @candidate is some(held) { fits(held.end - held.start, @longest) }

  // Each cost is that of a real alignment.
  claim @stream.size == @position
  claim are_real(@column, @stream, @shape)
  claim if @candidate is some(held) { is_real(held, @stream, @shape) }

  // From clear_from on, nothing in sight that could be the next match has been missed.
  claim 0 <= @clear_from <= @position and are_finite(@stream) and are_finite(@shape)
  claim every start in @clear_from..@position {
    every row in 0..@shape.size {
      if stays_in_sight(@stream, @shape, row + 1, start, @longest) {
        covers(cell_at(@column, row), @stream, @shape[..row + 1], start, @limit, @candidate)
      }
    }
  }

  claim every start in @clear_from..@position {
    every end in start + 1..@position {
      if is_in_sight(@stream[..end], @shape, start, @longest) {
        not is_wanted(distance(@stream[start..end], @shape), @limit, @candidate)
      }
    }
  }

pub fn Matcher.new(
  take shape: List<F64>,
  limit: F64,
  longest: Int?,
  position: Int,
  stream: ProofOnly<List<F64>>,
) -> Matcher {
  require not shape.is_empty(), position >= 0
  proved require if longest is some(most) { most >= 1 }
  proved require stream.size == position and are_finite(stream) and are_finite(shape)

  claim identical(result.stream, stream)
    and result.clear_from == position
    and result.is_between_samples()
  claim result.position == position and result.undecided_from() == position
  claim identical(result.shape, old shape) and identical(result.limit, limit)
  claim result.settled.size == 0 and result.opened_at == position and result.longest == longest

  Matcher {
    shape,
    limit,
    longest,
    position,
    column: [],
    candidate: none,
    stream,
    opened_at: proof_only(position),
    clear_from: proof_only(position),
  }
}

// Takes the next sample, and returns the matches that it settles, in order. There can be two: the
// one that was being held, and one that ends with this sample.
pub fn Matcher.step(edit self, sample: F64) -> List<Stretch> {
  proved require sample.is_finite() and @is_between_samples()

  claim @position == old @position + 1 and @seeks_same_as(old self) and @is_between_samples()
  claim @opened_at == old @opened_at
  claim are_in_order(result, (old self).undecided_from(), @undecided_from())
  claim identical(@stream, old @stream + [sample]) and identical(@settled, old @settled + result)
  claim every stretch in result {
    stretch.distance <= @limit
      and is_real(stretch, @stream, @shape)
      and fits(stretch.end - stretch.start, @longest)
  }

  // Rule 5 in NOTES.md. By `warping.cut_is_final`, the last part holds whatever is fed next. A
  // second match began before the first was settled, so it isn't covered.
  claim @clear_from == if result.is_empty() { old @clear_from } else { @position }
  claim if result.first() is some(first) {
    is_closest(first, old @clear_from, old @stream, @shape, @longest)
      and has_true_distance(first, old @clear_from, @stream, @shape, @longest)
      and can_cut(@stream, @shape, old @clear_from, first.end, first.distance, @longest)
  }

  // For each stretch in sight and within the limit, one that's at least as close is returned or
  // held.
  claim every start in old @clear_from..@position {
    every end in start + 1..=@position {
      if is_in_sight(@stream[..end], @shape, start, @longest)
          and is_wanted(distance(@stream[start..end], @shape), @limit, @candidate) {
        any stretch in result { stretch.distance <= distance(@stream[start..end], @shape) }
      }
    }
  }

  // A candidate is held only while an alignment that overlaps it is still cheaper.
  claim if @candidate is some(held) {
    @column.last() is some(some(cell)) and cell.start < held.end and cell.cost < held.distance
  }

  // A candidate is never lost, except to a closer one that overlaps it.
  claim if old @candidate is some(held) {
    (result.first() else @candidate) is some(next) and (identical(next, held) or beats(next, held))
  }

  // Whatever it holds or returns is the old candidate, or else ends with this sample.
  claim every stretch in result {
    stretch.end == @position or identical(some(stretch), old @candidate)
  }

  claim if @candidate is some(held) {
    held.end == @position or identical(@candidate, old @candidate)
  }

  @advance(sample)
  spec advanced = self

  var settled = List<Stretch>()
  if @take_settled() is some(held) { settled.push(held) }
  @capture()
  spec captured = self

  // A stretch that ends with this sample is covered by the last cell, which has just been captured.
  prove every start in old @clear_from..@position {
    every end in start + 1..=@position {
      not is_in_sight(@stream[..end], @shape, start, @longest)
        or not is_wanted(distance(@stream[start..end], @shape), @limit, advanced.candidate)
        or not is_wanted(distance(@stream[start..end], @shape), @limit, captured.candidate)
    }
  }

  @give_up_overdue()
  if @take_settled() is some(newest) { settled.push(newest) }
  settled
}

// Gives up on every unfinished alignment, which settles the candidate.
pub fn Matcher.flush(edit self) -> Stretch? {
  proved require @is_between_samples()

  claim identical(result, old @candidate) and @candidate is none
  claim identical(@settled, if result is some(held) { old @settled + [held] } else { old @settled })
  claim @opened_at == @position and @clear_from == @position and @is_between_samples()
  claim if result is some(held) {
    is_closest(held, old @clear_from, @stream, @shape, @longest)
      and has_true_distance(held, old @clear_from, @stream, @shape, @longest)
  }

  claim @position == old @position and @seeks_same_as(old self)
  claim @undecided_from() == @position and identical(@stream, old @stream)

  proof candidate_is_closest(self)
  @column.clear()
  @opened_at = proof_only(@position)
  @clear_from = proof_only(@position)
  @take_settled()
}

// No match that's returned from now on starts before this position.
pub fn Matcher.undecided_from(self) -> Int {
  claim 0 <= result <= @position
  claim (result == @position) == (@column.is_empty() and @candidate is none)

  // It's no sooner than it has to be.
  claim result == @position
    or (@candidate is some(held) and held.start == result)
    or any slot in @column { slot is some(cell) and cell.start == result }

  live = @earliest_live_start()
  if @candidate is some(held) { min(held.start, live) } else { live }
}

// Replaces the column with the one for the next sample.
fn Matcher.advance(edit self, sample: F64) {
  proved require sample.is_finite() and @is_between_samples()

  claim identical(self, Matcher {
    ..old self,
    column: @column,
    position: old @position + 1,
    stream: @stream,
  })

  claim identical(@stream, old @stream + [sample])
  claim @earliest_live_start() >= (old self).earliest_live_start()
  claim every row in 0..@shape.size { (old self).leads_to(@column, row, sample) }

  // An alignment may begin at any sample, at no cost.
  var below: Cell? = Cell { start: @position, cost: 0.0 }, diagonal: Cell? = none
  spec before = @column
  spec earliest = @earliest_live_start()
  for row, point in @shape {
    invariant @column.size == max(row, before.size)
    invariant every i in row..before.size { identical(@column[i], before[i]) }
    invariant identical(diagonal, if 0 < row <= before.size { before[row - 1] } else { none })
    invariant if row > 0 {
      identical(below, @column[row - 1])
    } else {
      identical(below, some(Cell { start: @position, cost: 0.0 }))
    }

    invariant every i in 0..row {
      if @column[i] is some(cell) { earliest <= cell.start <= @position and cell.cost <= @limit }
    }

    invariant every i in 0..row {
      every j in 0..i { starts_no_later(@column[i], @column[j]) }
    }

    invariant every i in 0..row {
      every j in max(row - 1, 0)..before.size { starts_no_later(before[j], @column[i]) }
    }

    invariant every i in 0..row { (old self).leads_to(@column, i, sample) }

    if row == @column.size {
      if below is none and diagonal is none { break }
      @column.push(none)
    }

    // In this order, a tie goes to the latest start, which leaves out a flat lead-in.
    left = @column[row]
    best = cheaper(cheaper(below, diagonal), left)

    // These steps show that the row is filled as `leads_to` says.
    prove starts_no_later(left, diagonal)
      and starts_no_later(diagonal, below)
      and starts_no_later(left, below)
    prove identical(best, better(better(below, diagonal), left))
    prove identical(left, cell_at(before, row)) and identical(diagonal, cell_at(before, row - 1))
    below = extended(best, sample - point, @limit, @candidate)
    diagonal = left
    @column[row] = below
    prove (old self).leads_to(@column, row, sample)
  }

  trim(edit @column)

  // The type's claims about real and missed alignments follow from the rule for each row.
  proof next_column_is_real(old self, @column, sample, @shape.size)
  prove every start in @clear_from..=@position {
    every row in 0..@shape.size {
      if stays_in_sight(@stream + [sample], @shape, row + 1, start, @longest) {
        covers(
          cell_at(@column, row),
          @stream + [sample],
          @shape[..row + 1],
          start,
          @limit,
          @candidate,
        )
      }
    }
  } by {
    next_column_covers(old self, @column, sample, start, @shape.size)
  }

  proof candidate_is_closest(old self)
  prove every start in @clear_from..@position {
    every end in start + 1..=@position {
      identical((@stream + [sample])[start..end], @stream[start..end])
        and identical((@stream + [sample])[..end], @stream[..end])
    }
  }

  @position += 1
  @stream = proof_only(@stream + [sample])
}

// Makes the alignment that has reached the shape's last point the candidate, if there is one. It
// would have been dropped by now if it weren't better than the candidate that it replaces.
fn Matcher.capture(edit self) {
  proved require if @candidate is some(held) { @earliest_live_start() < held.end }

  claim @has_captured() and identical(@settled, old @settled)
  claim @opened_at == old @opened_at and @clear_from == old @clear_from
  claim if cell_at(old @column, @shape.size - 1) is some(whole) {
    identical(@candidate, some(Stretch {
      start: whole.start,
      end: @position,
      distance: whole.cost,
    }))
  } else {
    identical(self, old self)
  }

  // It keeps every alignment that's still cheaper.
  claim every row, slot in old @column {
    if slot is some(cell) and @candidate is some(held) and cell.cost < held.distance {
      identical(cell_at(@column, row), slot)
    }
  }

  claim @position == old @position and @seeks_same_as(old self)
  claim @undecided_from() >= (old self).undecided_from() and identical(@stream, old @stream)
  claim identical(@candidate, old @candidate)
    or (@candidate is some(held) and held.end == @position)

  if @column.size < @shape.size { return }
  whole = @column[@shape.size - 1] else return
  candidate = Stretch { start: whole.start, end: @position, distance: whole.cost }
  @candidate = candidate
  for edit slot in @column {
    if slot is some(cell) and loses_to(cell, candidate) { slot = none }
  }

  trim(edit @column)
}

// Drops the alignments that have as many samples as a match may, and so would be too long by the
// time that they were whole. They're the earliest to start, so they're all at the column's end.
fn Matcher.give_up_overdue(edit self) {
  proved require @has_captured()

  claim identical(self, Matcher { ..old self, column: @column }) and @has_captured()
  claim @earliest_live_start() >= (old self).earliest_live_start()
  claim fits(@position - @earliest_live_start() + 1, @longest)

  // It keeps every alignment that has room for another sample.
  claim every row, slot in old @column {
    if slot is some(cell) and fits(@position - cell.start + 1, @longest) {
      identical(cell_at(@column, row), slot)
    }
  }

  longest = @longest else return
  while @column.last() is some(some(cell)) and @position - cell.start >= longest {
    invariant is_trimmed(@column) and @column.size <= old @column.size
    invariant every row in 0..@column.size { identical(@column[row], (old @column)[row]) }

    decreases @column.size

    _ = @column.pop()
    trim(edit @column)
  }
}

// Removes the candidate and returns it, if no live alignment overlaps it.
fn Matcher.take_settled(edit self) -> Stretch? {
  claim if result is some(settled) {
    is_closest(settled, old @clear_from, @stream[..@position - 1], @shape, @longest)
      and has_true_distance(settled, old @clear_from, @stream, @shape, @longest)
      and can_cut(@stream, @shape, old @clear_from, settled.end, settled.distance, @longest)
  }

  candidate = try @candidate
  if @earliest_live_start() < candidate.end { return none }
  proof candidate_is_settled(self, candidate)
  @clear_from = proof_only(@position)
  @settled = proof_only(@settled + [candidate])
  @candidate.take()
}

fn Matcher.earliest_live_start(self) -> Int {
  if @column.last() is some(some(cell)) { cell.start } else { @position }
}

// Prefers the first on a tie.
fn cheaper(first: Cell?, second: Cell?) -> Cell? {
  a = first else return second
  b = second else return first
  if b.cost < a.cost { b } else { a }
}

// Adds one pair to an alignment, or returns none if it could then never be a match.
fn extended(from: Cell?, difference: F64, limit: F64, candidate: Stretch?) -> Cell? {
  before = try from
  cell = Cell { start: before.start, cost: before.cost + difference * difference }
  if candidate is some(held) and loses_to(cell, held) { return none }
  if cell.cost <= limit { cell } else { none }
}

// Costs only grow, so an alignment that overlaps the candidate and has caught up with it has lost.
// The paper keeps such cells until the candidate is reported, where they hide later alignments.
fn loses_to(cell: Cell, candidate: Stretch) -> Bool {
  cell.start < candidate.end and not (cell.cost < candidate.distance)
}

fn trim(edit column: List<Cell?>) {
  claim is_trimmed(column) and column.size <= old column.size
  claim every i in 0..column.size { identical(column[i], (old column)[i]) }
  claim every i in column.size..old column.size { (old column)[i] is none }

  while column.last() is some(none) { _ = column.pop() }
}

// The rest of this file defines the terms that the claims use.

// The stretches lie between two positions, and each ends before the next begins.
pub spec fn are_in_order(stretches: [Stretch], from: Int, to: Int) -> Bool {
  from <= to
    and (every stretch in stretches { from <= stretch.start < stretch.end <= to })
    and every i in 0..stretches.size {
      every j in 0..i { stretches[j].end <= stretches[i].start }
    }
}

// The stretch's distance is the cost of an alignment of its samples with the whole shape.
pub spec fn is_real(stretch: Stretch, stream: [F64], shape: [F64]) -> Bool {
  0 <= stretch.start < stretch.end <= stream.size
    and is_cost(stretch.distance, stream[stretch.start..stretch.end], shape)
}

// For a stretch and a start..end that aren't empty. The claims share this term, but the code
// doesn't use it, so that one slip can't change both.
pub spec fn Stretch.shares_a_sample_with(self, start: Int, end: Int) -> Bool {
  @start < end and start < @end
}

spec fn beats(winner: Stretch, loser: Stretch) -> Bool {
  winner.distance < loser.distance and winner.shares_a_sample_with(loser.start, loser.end)
}

// A match may have this many samples.
pub spec fn fits(samples: Int, longest: Int?) -> Bool {
  if longest is some(most) { samples <= most }
}

// No stretch in sight that starts at from or later is closer.
spec fn is_closest(
  stretch: Stretch,
  from: Int,
  stream: [F64],
  shape: [F64],
  longest: Int?,
) -> Bool {
  0 <= from and every start in from..stream.size {
    every end in start + 1..=stream.size {
      if is_in_sight(stream[..end], shape, start, longest) {
        not (distance(stream[start..end], shape) < stretch.distance)
      }
    }
  }
}

// It reports no less than its textbook distance, and just that if it's in sight and starts at from
// or later.
spec fn has_true_distance(
  stretch: Stretch,
  from: Int,
  stream: [F64],
  shape: [F64],
  longest: Int?,
) -> Bool {
  if not (0 <= stretch.start <= stretch.end <= stream.size) { return false }
  least = distance(stream[stretch.start..stretch.end], shape)
  if stretch.start >= from and is_in_sight(stream[..stretch.end], shape, stretch.start, longest) {
    least == stretch.distance
  } else {
    least <= stretch.distance
  }
}

// Whether a cost is within the limit, and less than the candidate's.
spec fn is_wanted(cost: F64, limit: F64, candidate: Stretch?) -> Bool {
  cost <= limit and if candidate is some(held) { cost < held.distance }
}

// If the best alignment from start is wanted, the slot holds one that's at least as cheap. That one
// only starts sooner for a closer stretch, so it isn't given up while this one stays in sight.
spec fn covers(
  slot: Cell?,
  stream: [F64],
  points: [F64],
  start: Int,
  limit: F64,
  candidate: Stretch?,
) -> Bool {
  0 <= start <= stream.size
    and if is_wanted(distance(stream[start..], points), limit, candidate) {
      slot is some(cell)
        and cell.cost <= distance(stream[start..], points)
        and cell.start >= earliest_closer(stream, points, start)
    }
}

// No whole alignment is left in the column.
spec fn Matcher.has_captured(self) -> Bool { @column.size < @shape.size }

// Each alignment is unfinished and has room for another sample, and one overlaps any candidate.
pub spec fn Matcher.is_between_samples(self) -> Bool {
  @has_captured()
    and fits(@position - @earliest_live_start() + 1, @longest)
    and if @candidate is some(held) { @earliest_live_start() < held.end }
}

spec fn are_real(column: [Cell?], stream: [F64], shape: [F64]) -> Bool {
  every row in 0..column.size { is_real_cell(column[row], row, stream, shape) }
}

spec fn is_real_cell(slot: Cell?, row: Int, stream: [F64], shape: [F64]) -> Bool {
  if slot is some(cell) {
    0 <= cell.start < stream.size
      and 0 <= row < shape.size
      and is_cost(cell.cost, stream[cell.start..], shape[..row + 1])
  }
}

pub spec fn Matcher.seeks_same_as(self, other: Matcher) -> Bool {
  identical(@shape, other.shape) and identical(@limit, other.limit) and @longest == other.longest
}

// SPRING's rule for one row of the next column.
spec fn Matcher.leads_to(self, next: [Cell?], row: Int, sample: F64) -> Bool {
  fresh = Cell { start: @position, cost: 0.0 }
  below = if row == 0 { some(fresh) } else { cell_at(next, row - 1) }
  best = better(better(below, cell_at(@column, row - 1)), cell_at(@column, row))
  0 <= row < @shape.size and identical(cell_at(next, row), @grown(best, sample, @shape[row]))
}

// An alignment is dropped only if it's over the limit, or overlaps the candidate and is no cheaper.
spec fn Matcher.grown(self, slot: Cell?, sample: F64, point: F64) -> Cell? {
  Cell { start, cost: before } = slot else return none
  cost = before + square(sample - point)
  has_lost = @candidate is some(held) and start < held.end and not (cost < held.distance)
  if cost <= @limit and not has_lost { Cell { start, cost } } else { none }
}

// The cheaper one, or on a tie the one that starts later.
spec fn better(first: Cell?, second: Cell?) -> Cell? {
  if first is some(a) and second is some(b) {
    if b.cost < a.cost or (b.cost == a.cost and b.start > a.start) { second } else { first }
  } else if first is none {
    second
  } else {
    first
  }
}

spec fn cell_at(column: [Cell?], row: Int) -> Cell? {
  if 0 <= row < column.size { column[row] } else { none }
}

spec fn is_trimmed(column: [Cell?]) -> Bool {
  column.size == 0 or column[column.size - 1] is not none
}

spec fn never_cross(column: [Cell?]) -> Bool {
  every i in 0..column.size {
    every j in 0..i { starts_no_later(column[i], column[j]) }
  }
}

spec fn starts_no_later(first: Cell?, second: Cell?) -> Bool {
  if first is some(a) and second is some(b) { a.start <= b.start } else { true }
}
