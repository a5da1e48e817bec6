// Watches an endless stream of numbers for stretched or compressed copies of some templates, and
// announces each match once it's settled.

pub module

import ./lane { Lane }
import ./spring { Matcher }

pub data Template {
  shape: List<F64>,
  // The greatest distance that counts as a match. A distance is the sum of the squared differences
  // between samples and the points of the shape that they're aligned with.
  limit: F64,
  // A match is dropped if it overlaps an announced match of higher priority. Templates of equal
  // priority don't compete.
  priority: Int = 0,
  // How many settled matches may wait for a template of higher priority to make up its mind. One
  // more pushes the oldest out, marked is_early. Without such a bound, memory could grow for ever.
  backlog: Size = 64,
}

pub type Match = lane.Match

pub type BadTemplate = empty_shape | point_not_finite(Int) | bad_limit

BadTemplate is Shown {
  fn text(self) -> Text {
    match self {
      :empty_shape => "a template's shape needs at least one point"
      :point_not_finite(index) => "point {index} of the template's shape isn't a finite number"
      :bad_limit => "a template's limit has to be a number that's at least 0"
    }
  }
}

// A NaN or an infinity, and the position in the stream that it would have had.
pub data BadSample { position: Int }

BadSample is Shown {
  fn text(self) -> Text { "the sample at position {@position} isn't a finite number" }
}

pub type Spotter {
  // Highest priority first, and otherwise in the order that they were registered.
  lanes: List<Lane>,
  // The position of the next sample, which is also how many have been taken.
  pub readonly position: Int,
}

pub fn Spotter.new() -> Spotter { Spotter { lanes: [], position: 0 } }

// Starts watching for a template, from the next sample on. Returns the number that its matches will
// have, which counts up from 0.
pub fn Spotter.register(edit self, take template: Template) -> Int fails BadTemplate {
  if template.shape.is_empty() { fail :empty_shape }
  if first_not_finite(template.shape) is some(index) { fail :point_not_finite(index) }
  if template.limit.is_nan() or template.limit < 0.0 { fail :bad_limit }

  Template { shape, limit, priority, backlog } = take template
  number = @lanes.size
  place = @lanes.find_where(other => other.priority < priority) else @lanes.size
  @lanes.insert(place, Lane.new(number, priority, backlog, Matcher.new(shape, limit, @position)))
  number
}

// Takes the next sample, and returns the matches that are now settled.
pub fn Spotter.feed(edit self, sample: F64) -> List<Match> fails BadSample {
  if not sample.is_finite() { fail BadSample { position: @position } }

  @step(sample)
}

// Takes several samples, and returns just what feeding them one at a time would. If any of them is
// bad, it takes none.
pub fn Spotter.feed_all(edit self, samples: [F64]) -> List<Match> fails BadSample {
  if first_not_finite(samples) is some(index) { fail BadSample { position: @position + index } }

  var announced = List<Match>()
  for sample in samples { announced.append(@step(sample)) }
  announced
}

// Settles everything that's being held, for when the stream ends or has a gap. More samples may
// follow, and their positions carry on, but no match spans the break.
pub fn Spotter.flush(edit self) -> List<Match> {
  for edit each_lane in @lanes { each_lane.flush() }
  resolve(edit @lanes, @position)
}

fn Spotter.step(edit self, sample: F64) -> List<Match> {
  for edit each_lane in @lanes { each_lane.step(sample) }
  @position += 1
  resolve(edit @lanes, @position)
}

// Goes down the priorities, and returns the matches that no higher one has overlapped or still can.
fn resolve(edit lanes: [Lane], position: Int) -> List<Match> {
  var announced = List<Match>(), undecided_from = position

  // What those two were after the last lane of a higher priority than the current one.
  var rival_matches = 0, contested_from = position
  for index in 0..lanes.size {
    if index > 0 and lanes[index].priority < lanes[index - 1].priority {
      (rival_matches, contested_from) = (announced.size, undecided_from)
    }

    edit current = lanes[index]
    for rival in announced[..rival_matches] { current.yield_to(rival) }
    announced.append(current.release(contested_from))
    undecided_from = min(undecided_from, current.undecided_from())
  }

  announced
}

fn first_not_finite(numbers: [F64]) -> Int? { numbers.find_where(number => not number.is_finite()) }
