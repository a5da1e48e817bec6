// The lemmas behind spring.stet's claims. They start from `Matcher.leads_to`, the rule for a row.

part of spring

// If each cost in a column is that of a real alignment, so is each in the first rows of the next.
proof fn next_column_is_real(matcher: Matcher, next: [Cell?], sample: F64, rows: Int) {
  require 0 <= rows <= matcher.shape.size
  require every row in 0..rows { matcher.leads_to(next, row, sample) }
  decreases rows

  claim every row in 0..rows {
    is_real_cell(cell_at(next, row), row, matcher.stream + [sample], matcher.shape)
  }

  if rows == 0 { return }
  row = rows - 1
  next_column_is_real(matcher, next, sample, row)
}

// The first rows of the next column cover every alignment from this start that's in sight.
proof fn next_column_covers(matcher: Matcher, next: [Cell?], sample: F64, start: Int, rows: Int) {
  require sample.is_finite(), matcher.clear_from <= start <= matcher.position
  require 0 <= rows <= matcher.shape.size
  require every row in 0..rows { matcher.leads_to(next, row, sample) }
  decreases rows

  spec stream = matcher.stream + [sample]
  spec shape = matcher.shape

  claim every row in 0..rows {
    if is_in_sight(stream, shape[..row + 1], start, matcher.longest) {
      covers(cell_at(next, row), stream, shape[..row + 1], start, matcher.limit, matcher.candidate)
    }
  }

  if rows == 0 { return }
  row = rows - 1
  next_column_covers(matcher, next, sample, start, row)
  next_column_is_real(matcher, next, sample, rows)
  warping.last_pair(stream, shape, start, rows)
  total = distance(stream[start..], shape[..rows])
  if not is_wanted(total, matcher.limit, matcher.candidate) { return }
  if not is_in_sight(stream, shape[..rows], start, matcher.longest) { return }
  warping.sight_steps_back(stream, shape, start, rows)
  earliest = earliest_closer(stream, shape[..rows], start)

  below = distance(stream[start..], shape[..row])
  diagonal = distance(matcher.stream[start..], shape[..row])
  left = distance(matcher.stream[start..], shape[..rows])
  least = warping.lesser(warping.lesser(below, diagonal), left)
  below_cell = if row == 0 {
    some(Cell { start: matcher.position, cost: 0.0 })
  } else {
    cell_at(next, row - 1)
  }

  diagonal_cell = cell_at(matcher.column, row - 1)
  left_cell = cell_at(matcher.column, row)

  // The cell that the best alignment from start comes through is in sight too, so it's covered.
  through = if row == 0 or below <= least {
    below_cell
  } else if diagonal <= least {
    diagonal_cell
  } else {
    left_cell
  }

  if row > 0 {
    if below <= least {
      // This one is in the new column, and the other two are in the old.
      prove covers(below_cell, stream, shape[..row], start, matcher.limit, matcher.candidate)
    } else if diagonal <= least {
      prove covers(
        diagonal_cell,
        matcher.stream,
        shape[..row],
        start,
        matcher.limit,
        matcher.candidate,
      )
    } else {
      prove covers(
        left_cell,
        matcher.stream,
        shape[..rows],
        start,
        matcher.limit,
        matcher.candidate,
      )
    }
  }

  prove through is some(cell) and cell.cost <= least and cell.start >= earliest

  // A cell that's cheaper still belongs to a closer stretch.
  prove if below_cell is some(cell) {
    cell.cost >= 0.0 and if cell.cost < least { cell.start >= earliest }
  } by {
    if row > 0 and below_cell is some(found) {
      cell_is_no_cheaper(below_cell, row - 1, stream, shape)
    }
  }

  prove if diagonal_cell is some(cell) {
    cell.cost >= 0.0 and if cell.cost < least { cell.start >= earliest }
  } by {
    if diagonal_cell is some(found) { warping.reach_is_least(stream, shape, found.start, rows) }
  }

  prove if left_cell is some(cell) {
    cell.cost >= 0.0 and if cell.cost < least { cell.start >= earliest }
  } by {
    if left_cell is some(found) { warping.reach_is_least(stream, shape, found.start, rows) }
  }

  best = better(better(below_cell, diagonal_cell), left_cell)
  prove best is some(cell) and 0.0 <= cell.cost <= least and cell.start >= earliest
  if best is some(cell) {
    warping.sum_is_monotone(cell.cost, least, square(sample - shape[row]))
  }
}

proof fn cell_is_no_cheaper(slot: Cell?, row: Int, stream: [F64], shape: [F64]) {
  require are_finite(stream), are_finite(shape), is_real_cell(slot, row, stream, shape)

  claim if slot is some(cell) {
    0.0 <= distance(stream[cell.start..], shape[..row + 1]) <= cell.cost
  }

  if slot is some(cell) {
    warping.distance_is_least(cell.cost, stream[cell.start..], shape[..row + 1])
    warping.last_pair(stream, shape, cell.start, row + 1)
  }
}

// With no whole alignment in the column, no stretch in sight is wanted, even one that ends now.
proof fn candidate_is_closest(matcher: Matcher) {
  require matcher.has_captured()

  spec stream = matcher.stream
  spec shape = matcher.shape

  claim every start in matcher.clear_from..matcher.position {
    every end in start + 1..=matcher.position {
      if is_in_sight(stream[..end], shape, start, matcher.longest) {
        not is_wanted(distance(stream[start..end], shape), matcher.limit, matcher.candidate)
      }
    }
  } by {
    prove if stays_in_sight(stream, shape, shape.size, start, matcher.longest) {
      covers(
        cell_at(matcher.column, shape.size - 1),
        stream,
        shape[..shape.size],
        start,
        matcher.limit,
        matcher.candidate,
      )
    }
  }

  claim if matcher.candidate is some(held) {
    is_closest(held, matcher.clear_from, stream, shape, matcher.longest)
      and has_true_distance(held, matcher.clear_from, stream, shape, matcher.longest)
  }

  if matcher.candidate is some(held) {
    warping.distance_is_least(held.distance, stream[held.start..held.end], shape)
  }
}

// Each alignment in sight that's cheaper than the candidate is covered by a cell. If no cell
// overlaps the candidate, then, those are the later starts that `can_cut` asks for.
proof fn candidate_is_settled(matcher: Matcher, held: Stretch) {
  require identical(matcher.candidate, some(held)), matcher.earliest_live_start() >= held.end

  spec stream = matcher.stream
  spec shape = matcher.shape

  claim can_cut(stream, shape, matcher.clear_from, held.end, held.distance, matcher.longest)
  claim is_closest(held, matcher.clear_from, stream[..matcher.position - 1], shape, matcher.longest)
  claim has_true_distance(held, matcher.clear_from, stream, shape, matcher.longest)

  prove every start in matcher.clear_from..held.end {
    every points in 1..=shape.size {
      if stays_in_sight(stream, shape, points, start, matcher.longest) {
        can_start_later(stream, shape[..points], start, held.end, held.distance)
      }
    }
  } by {
    slot = cell_at(matcher.column, points - 1)
    cell_is_no_cheaper(slot, points - 1, stream, shape)
  }

  warping.distance_is_least(held.distance, stream[held.start..held.end], shape)

  prove if held.start >= matcher.clear_from
      and stays_in_sight(stream, shape, shape.size, held.start, matcher.longest) {
    can_start_later(stream, shape[..shape.size], held.start, held.end, held.distance)
  }
}
