// The lemmas behind spring.stet's claims. They start from `Matcher.leads_to`, the rule for a row.

part of spring

// If each cost in a column is that of a real alignment, so is each in the first rows of the next.
proof fn next_column_is_real(matcher: Matcher, next: [Cell?], sample: F64, rows: Int) {
  require 0 <= rows <= matcher.shape.size
  require every row in 0..rows { matcher.leads_to(next, row, sample) }
  decreases rows

  claim every row in 0..rows {
    is_real_cell(cell_at(next, row), row, matcher.stream + [sample], matcher.shape)
  }

  if rows == 0 { return }
  row = rows - 1
  next_column_is_real(matcher, next, sample, row)
  stream = matcher.stream + [sample]
  shape = matcher.shape
  prove matcher.leads_to(next, row, sample)
  if cell_at(next, row) is some(cell) {
    samples = stream[cell.start..]
    prove 0 <= cell.start <= matcher.position
    prove identical(samples[..samples.size - 1], matcher.stream[cell.start..])
    prove identical(shape[..rows][..row], shape[..row])
    prove is_real_cell(cell_at(matcher.column, row), row, matcher.stream, shape)
    prove is_real_cell(cell_at(matcher.column, row - 1), row - 1, matcher.stream, shape)
    prove is_real_cell(cell_at(next, row - 1), row - 1, stream, shape)
    prove is_cost(cell.cost, samples, shape[..rows])
  }
}
