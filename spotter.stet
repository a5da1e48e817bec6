// Watches an endless stream of numbers for stretched or compressed copies of some templates, and
// announces each match once it's settled.
//
// This file has all that a user can call. turns.stet decides what each call announces, and rules/
// defines the terms that the claims use, with a file for each subject.

pub module

must only panic explicitly

import ./lane { Lane, has_stretch }
import ./leftovers { Leftover, Leftovers, leftover_of }
import ./noise { has_noisy_start, starts_with_noise }
import ./rank { Rank }
import ./spans { Span }
import ./spring { Matcher, Stretch, fits, is_real }
import ./warping { are_finite }

part turns
part rules/accounts, rules/breaks, rules/deadline, rules/matches, rules/templates, rules/waiting
part proofs/spotter, proofs/turns

pub data Template {
  shape: List<F64>,
  // The greatest distance that counts as a match. A distance is the sum of the squared differences
  // between samples and the points of the shape that they're aligned with.
  limit: F64,
  // A match is dropped if it overlaps an announced match of higher priority. Templates of equal
  // priority don't compete.
  priority: Int = 0,
  // How many settled matches may wait for a template of higher priority to make up its mind. One
  // more pushes the oldest out, marked is_early. Without such a bound, memory could grow for ever.
  backlog: Size = 64,
  // The fewest samples that a match may have. A shorter stretch still competes within its template,
  // and is discarded once it's settled. If this is above 1, cut the shape to exactly one idle point
  // at each end. A shape with a noisy end is then refused.
  shortest: Int = 1,
  // The most samples that a match may have. An alignment is given up at the sample that brings it
  // to this many, unless that sample completes it.
  longest: Int? = none,
}

pub type Match = lane.Match

pub type BadTemplate =
  | empty_shape
  | point_not_finite(Int)
  | bad_limit
  | bad_shortest
  | bad_longest
  | noisy_start
  | noisy_end

BadTemplate is Shown {
  fn text(self) -> Text {
    match self {
      :empty_shape => "a template's shape needs at least one point"
      :point_not_finite(index) => "point {index} of the template's shape isn't a finite number"
      :bad_limit => "a template's limit has to be a number that's at least 0"
      :bad_shortest => "a template's shortest has to be at least 1"
      :bad_longest => "a template's longest has to be at least its shortest"
      :noisy_start => "the shape's start is a noisy run of points, so keep one point of that run"
      :noisy_end => "the shape's end is a noisy run of points, so keep one point of that run"
    }
  }
}

// A NaN or an infinity, and the position in the stream that it would have had.
pub data BadSample { position: Int }

BadSample is Shown {
  fn text(self) -> Text { "the sample at position {@position} isn't a finite number" }
}

// A number that `remove` refused.
pub type BadNumber = never_given_out(Int) | already_removed(Int)

BadNumber is Shown {
  fn text(self) -> Text {
    match self {
      :never_given_out(number) => "template number {number} was never given out"
      :already_removed(number) => "template number {number} was already removed"
    }
  }
}

pub type Spotter {
  // In order of rank.
  lanes: List<Lane>,
  // A removed template has no lane, but any of its matches that are still waiting are here.
  leftovers: Leftovers = Leftovers.new(),
  // A lower number that has no lane is one that was removed, so there's no list of those to grow.
  next_number: Int = 0,
  // The position of the next sample, which is also how many have been taken.
  pub readonly position: Int,
  // Every sample that was taken, every template and the positions at which it was registered and
  // removed, the position of every flush, every match that was returned, and every removed
  // template's lane as it last was. These exist only in proofs, and take no memory.
  stream: ProofOnly<List<F64>> = proof_only([]),
  templates: ProofOnly<List<Template>> = proof_only([]),
  registered_at: ProofOnly<List<Int>> = proof_only([]),
  removed_at: ProofOnly<List<Int?>> = proof_only([]),
  flushed_at: ProofOnly<List<Int>> = proof_only([]),
  history: ProofOnly<List<Match>> = proof_only([]),
  retired_lanes: ProofOnly<List<Lane>> = proof_only([]),
}
  // Its lanes and leftovers stand for its templates, which have all seen the same stream.
  claim @stands_for_its_templates()

  // Rules 5 and 14 in NOTES.md. Each match is real, and within its template's limit and lengths.
  claim @has_sound_matches()

  // Rule 1. No match overlaps one of its own template's, or of a higher priority unless it's early.
  claim @keeps_matches_apart()

  // Rule 6. What's announced for a template is just what its matcher has settled, less what's too
  // short, what's still waiting and what overlaps an announced match of higher priority.
  claim @accounts_for_every_match()

  // Rule 10. No match spans a registration, a flush or a removal, and there's no other break.
  claim @respects_every_break()
  claim every pub method {
    if (old self).breaks_only_when_told() { @breaks_only_when_told() }
  }

  // Rule 4. No more matches wait than the backlogs allow.
  claim every pub method {
    if (old self).is_within_backlogs() { @is_within_backlogs() }
  }

  // Rule 11. A match only waits while it's contested, even one that a call doesn't look at.
  claim @has_checked_rightly()
  claim every pub method {
    if (old self).is_prompt() { @is_prompt() }
  }

  // Rule 16. A number keeps its template, and a removal is final.
  claim every pub method { @keeps_numbers_of(old self) }

pub fn Spotter.new() -> Spotter {
  claim result.position == 0 and result.templates.size == 0 and result.history.size == 0
  claim result.flushed_at.size == 0 and result.is_within_backlogs() and result.is_prompt()
  claim result.breaks_only_when_told()

  Spotter { lanes: [], position: 0 }
}

// Starts watching for a template, from the next sample on. Returns the number that its matches will
// have, which counts up from 0 and is never given out again.
pub fn Spotter.register(edit self, take template: Template) -> Int fails BadTemplate {
  claim if not is_well_formed(old template) {
    fails and not (fails :noisy_start) and not (fails :noisy_end)
  } else if old template.shortest > 1 and has_noisy_start(old template.shape) {
    fails :noisy_start
  } else if old template.shortest > 1 and has_noisy_start((old template.shape).reversed()) {
    fails :noisy_end
  } else {
    succeeds
  }

  claim if fails { identical(self, old self) }
  claim if succeeds {
    result == old @templates.size and identical(@templates, old @templates + [old template])
  }

  claim if succeeds { @registered_at == old @registered_at + [@position] }
  claim if succeeds { @removed_at == old @removed_at + [none] }
  claim identical(@history, old @history) and @position == old @position
  claim identical(@stream, old @stream)
  claim @flushed_at == old @flushed_at

  if template.shape.is_empty() { fail :empty_shape }
  if first_not_finite(template.shape) is some(index) { fail :point_not_finite(index) }
  if template.limit.is_nan() or template.limit < 0.0 { fail :bad_limit }
  if template.shortest < 1 { fail :bad_shortest }
  if template.longest is some(longest) and longest < template.shortest { fail :bad_longest }
  if template.shortest > 1 {
    if starts_with_noise(template.shape) { fail :noisy_start }
    if starts_with_noise(template.shape.reversed()) { fail :noisy_end }
  }

  @templates = proof_only(@templates + [template])
  @registered_at = proof_only(@registered_at + [@position])
  @removed_at = proof_only(@removed_at + [none])
  Template { shape, limit, priority, backlog, shortest, longest } = take template
  number = @next_number
  @next_number += 1
  place = @lanes.find_where(other => other.rank.priority < priority) else @lanes.size
  matcher = Matcher.new(shape, limit, longest, @position, @stream)
  @lanes.insert(place, Lane.new(Rank { priority, template: number }, backlog, shortest, matcher))
  number
}

// Stops watching for a template, which settles its candidate, and returns the matches of any
// template that are now ready. Those of its own that have to wait for a higher priority come from a
// later call.
pub fn Spotter.remove(edit self, number: Int) -> List<Match> fails BadNumber {
  spec is_given_out = 0 <= number < old @templates.size

  claim if not is_given_out {
    fails :never_given_out(_)
  } else if was_removed(number, old @removed_at) {
    fails :already_removed(_)
  } else {
    succeeds
  }

  claim if fails { identical(self, old self) } else { @has_announced(result, old self, []) }
  claim if succeeds {
    every other, removal in @removed_at {
      removal == if other == number { some(@position) } else { (old @removed_at)[other] }
    }
  }

  // Its candidate is settled, and the others keep their alignments and their candidates.
  claim if succeeds {
    every before in old @lanes {
      any lane in @lanes + @retired_lanes { carries_on(lane, before, number) }
    }
  }

  // Rule 17 in NOTES.md, as far as this call goes. Its peers and those above it are left alone.
  claim if succeeds and (old self).is_at_rest() { @leaves_peers_alone(number, old self, result) }

  claim if succeeds {
    every found in result { @has_marked_rightly(found) }
  }

  claim if succeeds and (old self).is_prompt() {
    every found in result { @is_on_time(found) }
  }

  claim @flushed_at == old @flushed_at

  proof prompt_is_never_overdue(self)
  if not (0 <= number < @next_number) { fail :never_given_out(number) }
  place = @lanes.find_where(lane => lane.rank.template == number) else fail :already_removed(number)

  // It keeps its lane for one more turn, in case its candidate overflows the backlog.
  @lanes[place].flush()

  // Only the templates below it have lost a reason to wait.
  prove if (old self).is_at_rest() { @is_calm_around(place) }
  announced = @resolve()
  prove every i in 0..@lanes.size { carries_on(@lanes[i], (old @lanes)[i], number) }
  prove every found in announced { found.end <= @position and @has_marked_rightly(found) }

  @retire(place)
  prove every lane in @lanes {
    any before in old @lanes {
      before.rank.template == lane.rank.template and identical(before.matcher, lane.matcher)
    }
  }

  // The template still counts toward these matches' deadlines, since they have all ended.
  prove every found in announced {
    if (old self).is_prompt() { @is_on_time(found) }
  } by {
    deadline_stays(found.template, found.end, @templates, old @removed_at, @removed_at)
  }

  announced
}

// Takes the next sample, and returns the matches that are now settled.
pub fn Spotter.feed(edit self, sample: F64) -> List<Match> fails BadSample {
  claim fails == not sample.is_finite()
  claim if fails { identical(self, old self) } else { @has_announced(result, old self, [sample]) }
  claim if succeeds {
    every found in result { @has_marked_rightly(found) }
  }

  // Rule 15 in NOTES.md. Every spotter is prompt, by the claims on `new` and on the type.
  claim if succeeds and (old self).is_prompt() {
    @has_nothing_overdue() and every found in result { @is_on_time(found) }
  }

  claim @flushed_at == old @flushed_at and @removed_at == old @removed_at

  if not sample.is_finite() { fail BadSample { position: @position } }

  announced = @step(sample)
  proof prompt_is_never_overdue(self)
  announced
}

// Takes several samples, and returns just what feeding them one at a time would. If any of them is
// bad, it takes none.
pub fn Spotter.feed_all(edit self, samples: [F64]) -> List<Match> fails BadSample {
  claim fails == samples.any(sample => not sample.is_finite())
  claim if fails { identical(self, old self) } else { @has_announced(result, old self, samples) }

  claim @flushed_at == old @flushed_at and @removed_at == old @removed_at

  if first_not_finite(samples) is some(index) {
    position = @position.checked_add(index) else panic("a stream has fewer than 2^63 samples")
    fail BadSample { position }
  }

  var announced = List<Match>()
  for sample in samples { announced.append(@step(sample)) }
  announced
}

// Settles everything that's being held, for when the stream ends or has a gap. More samples may
// follow, and their positions carry on, but no match spans the break.
pub fn Spotter.flush(edit self) -> List<Match> {
  claim @has_announced(result, old self, []) and @flushed_at == old @flushed_at + [@position]
  claim @removed_at == old @removed_at
  claim every lane in @lanes { lane.undecided_from() == @position }
  claim every leftover: Leftover { not @leftovers.has(leftover) }
  claim every found in result { not found.is_early }
  claim if (old self).is_prompt() {
    every found in result { @is_on_time(found) }
  }

  proof prompt_is_never_overdue(self)

  for index, edit lane in @lanes {
    invariant every i in 0..index {
      @lanes[i].continues((old @lanes)[i])
        and @lanes[i].matcher.position == @position
        and @lanes[i].matcher.undecided_from() == @position
        and @lanes[i].matcher.opened_at == @position
        and identical(@lanes[i].matcher.stream, @stream)
        and @lanes[i].loses_nothing()
        and is_on_record(@lanes[i], @history, @templates)
        and @lanes[i].cleared_to == (old @lanes)[i].cleared_to
    }

    lane.flush()
  }

  announced = @resolve()
  proof flushed_is_uncontested(self, Int.min_value())
  @flushed_at = proof_only(@flushed_at + [@position])
  announced
}

fn Spotter.step(edit self, sample: F64) -> List<Match> {
  proved require sample.is_finite()

  claim @has_announced(result, old self, [sample]) and @is_prompt()
  claim if (old self).is_within_backlogs() { @is_within_backlogs() }
  claim every found in result { @has_marked_rightly(found) }
  claim @flushed_at == old @flushed_at and @removed_at == old @removed_at
  claim if (old self).breaks_only_when_told() { @breaks_only_when_told() }
  claim if (old self).is_prompt() {
    every found in result { @is_on_time(found) }
  }

  proof prompt_is_never_overdue(self)
  for edit lane in @lanes { lane.step(sample) }
  @position += 1
  @stream = proof_only(@stream + [sample])
  prove every lane in @lanes {
    any before in old @lanes {
      before.rank.template == lane.rank.template and before.earliest_end() <= lane.earliest_end()
    }
  }

  @resolve()
}

// Takes a removed template's lane out of use, and keeps its waiting matches as leftovers.
fn Spotter.retire(edit self, place: Int) {
  proved require 0 <= place < @lanes.size and @is_prompt()
  proved require @lanes[place].matcher.undecided_from() == @position

  spec retired = (old @lanes)[place]

  claim @has_announced([], old self, []) and @flushed_at == old @flushed_at and @is_prompt()
  claim identical(@lanes, (old @lanes).without(place))
    and identical(@retired_lanes, old @retired_lanes + [retired])
  claim @removed_at == (old @removed_at).with_item_at(retired.rank.template, some(@position))
  claim every leftover: Leftover {
    if (old @leftovers).has(leftover) { @leftovers.has(leftover) }
  }

  claim if (old self).is_within_backlogs() { @is_within_backlogs() }
  claim every found: Match {
    if found.end <= @position and (old self).has_marked_rightly(found) {
      @has_marked_rightly(found)
    }
  }

  lane = @lanes.remove(place)
  @removed_at = proof_only(@removed_at.with_item_at(lane.rank.template, some(@position)))
  @retired_lanes = proof_only(@retired_lanes + [lane])
  @leftovers.add(lane.rank, lane.into_waiting())

  // Its leftovers hold back just what its lane did.
  prove every stretch in retired.waiting.items() {
    @leftovers.has(leftover_of(retired.rank, stretch))
  }

  prove every end: Int {
    every priority: Int {
      if end <= @position {
        @is_contested(end, priority) == (old self).is_contested(end, priority)
      }
    }
  }
}

fn first_not_finite(numbers: [F64]) -> Int? { numbers.find_where(number => not number.is_finite()) }
