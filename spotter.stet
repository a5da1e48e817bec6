// Watches an endless stream of numbers for stretched or compressed copies of some templates, and
// announces each match once it's settled.

pub module

import ./spring { Matcher, Stretch }

pub data Template {
  shape: List<F64>,
  // The greatest distance that counts as a match. A distance is the sum of the squared differences
  // between samples and the points of the shape that they're aligned with.
  limit: F64,
}

// The samples from start up to but not including end. The stream's first sample is at 0.
pub data Match {
  // The number that `register` returned.
  template: Int,
  start: Int,
  end: Int,
  distance: F64,
}

pub type BadTemplate = empty_shape | point_not_finite(Int) | bad_limit

BadTemplate is Shown {
  fn text(self) -> Text {
    match self {
      :empty_shape => "a template's shape needs at least one point"
      :point_not_finite(index) => "point {index} of the template's shape isn't a finite number"
      :bad_limit => "a template's limit has to be a number that's at least 0"
    }
  }
}

// A NaN or an infinity, and the position in the stream that it would have had.
pub data BadSample { position: Int }

BadSample is Shown {
  fn text(self) -> Text { "the sample at position {@position} isn't a finite number" }
}

pub type Spotter {
  matchers: List<Matcher>,
  // The position of the next sample, which is also how many have been taken.
  pub readonly position: Int,
}

pub fn Spotter.new() -> Spotter { Spotter { matchers: [], position: 0 } }

// Starts watching for a template, from the next sample on. Returns the number that its matches will
// have, which counts up from 0.
pub fn Spotter.register(edit self, take template: Template) -> Int fails BadTemplate {
  if template.shape.is_empty() { fail :empty_shape }
  if first_not_finite(template.shape) is some(index) { fail :point_not_finite(index) }
  if template.limit.is_nan() or template.limit < 0.0 { fail :bad_limit }

  number = @matchers.size
  @matchers.push(Matcher.new(template.shape, template.limit, @position))
  number
}

// Takes the next sample, and returns the matches that are now settled.
pub fn Spotter.feed(edit self, sample: F64) -> List<Match> fails BadSample {
  if not sample.is_finite() { fail BadSample { position: @position } }

  @step(sample)
}

// Takes several samples, and returns just what feeding them one at a time would. If any of them is
// bad, it takes none.
pub fn Spotter.feed_all(edit self, samples: [F64]) -> List<Match> fails BadSample {
  if first_not_finite(samples) is some(index) { fail BadSample { position: @position + index } }

  var announced = List<Match>()
  for sample in samples { announced.append(@step(sample)) }
  announced
}

// Settles everything that's being held, for when the stream ends or has a gap. More samples may
// follow, and their positions carry on, but no match spans the break.
pub fn Spotter.flush(edit self) -> List<Match> {
  var announced = List<Match>()
  for template, edit matcher in @matchers {
    if matcher.flush() is some(stretch) { announced.push(match_of(template, stretch)) }
  }

  announced
}

fn Spotter.step(edit self, sample: F64) -> List<Match> {
  var announced = List<Match>()
  for template, edit matcher in @matchers {
    for stretch in matcher.step(sample) { announced.push(match_of(template, stretch)) }
  }

  @position += 1
  announced
}

fn match_of(template: Int, stretch: Stretch) -> Match {
  Match { template, start: stretch.start, end: stretch.end, distance: stretch.distance }
}

fn first_not_finite(numbers: [F64]) -> Int? { numbers.find_where(number => not number.is_finite()) }
