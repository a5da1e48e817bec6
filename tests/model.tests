// Compares each call's answer with a plain spotter's, so it checks when a match is announced as
// well as which. The plain one keeps whole columns and everything that it has announced, and shares
// no code with the package.

import random
import spotter { Match, Spotter, Template }

data Alignment { start: Int, cost: F64 }

type Watch {
  number: Int,
  template: Template,
  column: List<Alignment?>,
  candidate: Match? = none,
  waiting: List<Match> = [],
  is_removed: Bool = false,
}

fn Watch.step(edit self, position: Int, sample: F64) {
  var next = List<Alignment?>()
  for row, point in @template.shape {
    sources: List<Alignment?> = if row == 0 {
      [Alignment { start: position, cost: 0.0 }, @column[0]]
    } else {
      [next[row - 1], @column[row - 1], @column[row]]
    }

    best = sources.filter_map(source => source).min_by(source => (source.cost, -source.start))
    square = (sample - point) * (sample - point)
    next.push(@if_hopeful(best.map(source => Alignment { ..source, cost: source.cost + square })))
  }

  // One that has reached the longest is given up, unless it's whole.
  for row, edit slot in next {
    is_whole = row == @template.shape.size - 1
    if slot is some(alignment)
        and @template.longest == position + 1 - alignment.start
        and not is_whole {
      slot = none
    }
  }

  @column = next
  @settle_if_unbeatable()
  if @column.last() is some(some(Alignment { start, cost })) {
    @candidate = Match { template: @number, start, end: position + 1, distance: cost }
    @column = @column.map(slot => @if_hopeful(slot))
    @settle_if_unbeatable()
  }
}

fn Watch.give_up(edit self) {
  @column = @column.map(_ => no_alignment)
  @settle_if_unbeatable()
}

fn Watch.if_hopeful(self, slot: Alignment?) -> Alignment? {
  Alignment { start, cost } = try slot
  has_lost = @candidate is some(held) and start < held.end and cost >= held.distance
  if has_lost or cost > @template.limit { none } else { slot }
}

fn Watch.is_partway_through(self, found: Match) -> Bool {
  @column.any(slot => slot is some(alignment) and alignment.start < found.end)
}

fn Watch.settle_if_unbeatable(edit self) {
  if @candidate is some(held) and not @is_partway_through(held) {
    if held.end - held.start >= @template.shortest { @waiting.push(held) }
    @candidate = none
  }
}

// Whether it might yet announce a match that shares a sample with this one.
fn Watch.contests(self, found: Match) -> Bool {
  @is_partway_through(found)
    or (@candidate is some(held) and overlap(held, found))
    or @waiting.any(other => overlap(other, found))
}

fn overlap(a: Match, b: Match) -> Bool { max(a.start, b.start) < min(a.end, b.end) }

type PlainSpotter { watches: List<Watch> = [], position: Int = 0, announced: List<Match> = [] }

fn PlainSpotter.register(edit self, template: Template) {
  column = template.shape.map(_ => no_alignment)
  @watches.push(Watch { number: @watches.size, template, column })
}

const no_alignment: Alignment? = none

fn PlainSpotter.feed(edit self, sample: F64) -> List<Match> {
  for edit watch in @watches {
    if not watch.is_removed { watch.step(@position, sample) }
  }

  @position += 1
  @announce()
}

fn PlainSpotter.flush(edit self) -> List<Match> {
  for edit watch in @watches { watch.give_up() }
  @announce()
}

fn PlainSpotter.remove(edit self, number: Int) -> List<Match> {
  @watches[number].give_up()
  @watches[number].is_removed = true
  @announce()
}

fn PlainSpotter.announce(edit self) -> List<Match> {
  before = @announced.size
  priorities = @watches.map(watch => watch.template.priority)
  for number in @watches.map(watch => watch.number).sorted_by(number => -priorities[number]) {
    var waiting = @watches[number].waiting.filter(found => not @announced.any(other => {
      priorities[other.template] > priorities[number] and overlap(other, found)
    }))

    while waiting.first() is some(oldest) {
      is_early = @watches.any(other => {
        other.template.priority > priorities[number] and other.contests(oldest)
      })

      if is_early and waiting.size <= @watches[number].template.backlog { break }
      @announced.push(Match { ..oldest, is_early })
      _ = waiting.remove(0)
    }

    @watches[number].waiting = waiting
  }

  copy @announced[before..]
}

// Makes each call on both spotters, and expects the same answer.
type Both { real: Spotter, plain: PlainSpotter }

fn Both.new() -> Both { Both { real: Spotter.new(), plain: PlainSpotter {} } }

fn Both.register(edit self, template: Template) {
  expect @real.register(template) == @plain.watches.size
  @plain.register(template)
}

fn Both.feed(edit self, sample: F64) { expect @real.feed(sample) == @plain.feed(sample) }

fn Both.flush(edit self) { expect @real.flush() == @plain.flush() }

fn Both.remove(edit self, number: Int) {
  match @plain.watches.get(number)?.is_removed {
    none => expect @real.remove(number) fails :never_given_out(_)
    some(true) => expect @real.remove(number) fails :already_removed(_)
    some(false) => expect @real.remove(number) == @plain.remove(number)
  }

  expect @real.position == @plain.position
}

type Lengths = unset | mixed

fn with_lengths(template: Template, lengths: Lengths, edit rng: random.Rng) -> Template {
  if lengths is :unset { return template }
  shortest = 1 + rng.below(3)
  Template {
    ..template,
    shortest,
    longest: if rng.below(4) == 0 { none } else { shortest + rng.below(6) },
  }
}

// Up to a dozen templates, at any mix of priorities and backlogs, with samples at a few levels.
fn run_a_crowd(seed: u32, lengths: Lengths, has_removals: Bool = false) -> List<Match> {
  var rng = random.new(seed), both = Both.new()
  at_first = 1 + rng.below(12)
  priorities = 1 + rng.below(12)
  levels = 3 + rng.below(6)
  for index in 0..120 {
    if index < at_first or rng.below(if has_removals { 8 } else { 50 }) == 0 {
      template = Template {
        shape: List.filled_by(1 + rng.below(5), _ => F64(rng.below(levels))),
        limit: F64(rng.below(if rng.below(4) == 0 { 30 } else { 3 })),
        priority: rng.below(priorities) - 2,
        backlog: if rng.below(3) == 0 { 64 } else { rng.below(3) },
      }

      both.register(with_lengths(template, lengths, edit rng))
    } else if has_removals and rng.below(4) == 0 {
      both.remove(rng.below(both.plain.watches.size + 2) - 1)
    } else if rng.below(60) == 0 {
      both.flush()
    } else {
      level = F64(rng.below(levels))
      for _ in 0..=rng.below(3) { both.feed(level) }
    }
  }

  both.flush()
  both.plain.announced
}

test "every call announces just what the plain spotter does" (seed: u32) {
  _ = run_a_crowd(seed, :unset)
}

test "every call agrees with the plain spotter when templates have lengths" (seed: u32) {
  _ = run_a_crowd(seed, :mixed)
}

test "every call agrees with the plain spotter when templates come and go" (
  seed: u32,
  lengths: Lengths,
) {
  _ = run_a_crowd(seed, lengths, has_removals: true)
}

test "the crowds have plenty of matches, early and not, far down the list of templates" {
  lengths = each(Lengths.all)
  far_down = List
    .filled_by(30, seed => run_a_crowd(u32(seed), lengths))
    .flat_map(announced => announced.filter(found => found.template >= 6))
  expect far_down.count(found => found.is_early) > 20
  expect far_down.count(found => not found.is_early) > 200
}

// Templates are removed as fast as they come, while rivals stall for a while at any priority. So
// removed ones wait for those rivals and for each other. Returns the most that waited at once.
fn run_a_pileup(seed: u32) -> Int {
  var rng = random.new(seed), both = Both.new(), present = List<Int>(), height = 1e15, most = 0
  priorities = 2 + rng.below(12)
  for _ in 0..60 {
    present.push(both.plain.watches.size)
    both.register(Template {
      shape: List.filled_by(1 + rng.below(3), _ => F64(rng.below(4))),
      limit: F64(rng.below(2)),
      priority: rng.below(priorities),
      backlog: if rng.below(4) == 0 { rng.below(3) } else { 64 },
    })

    // This stalls until it reaches its longest, or a sample of its own height completes it. Each is
    // so much lower than the last that the older ones stall right through its samples.
    if rng.below(8) == 0 and height > 1000.0 {
      height /= 10.0
      both.register(Template {
        shape: [-height, 0.0, height],
        limit: height * height / 4.0,
        priority: rng.below(2 * priorities),
        longest: 10 + rng.below(120),
      })

      both.feed(-height)
    }

    if rng.below(30) == 0 { both.feed(height) }
    for _ in 0..rng.below(5) { both.feed(F64(rng.below(4))) }
    if present.size > rng.below(6) { both.remove(present.remove(rng.below(present.size))) }
    most = max(most, both.plain.watches.count(watch => watch.is_removed and watch.waiting.size > 0))
  }

  both.flush()
  most
}

test "every call agrees with the plain spotter when many removed templates are waiting" (
  seed: u32,
) {
  _ = run_a_pileup(seed)
}

test "plenty of the pileups have ten or more removed templates waiting at once" {
  expect List.filled_by(20, seed => run_a_pileup(u32(seed))).count(most => most >= 10) >= 10
}

// Copies of a few long shapes, each at a speed that wanders, with noise and scraps between them.
test "every call agrees with the plain spotter for long templates on a noisy stream" (seed: u32) {
  var rng = random.new(seed), both = Both.new(), shapes = List<List<F64>>()
  for _ in 0..2 {
    var level = 0.0
    shape = List.filled_by(20 + rng.below(130), _ => {
      level += rng.float() - 0.5
      level
    })

    limit = F64(shape.size) * (0.1 + rng.float())
    both.register(Template { shape, limit, priority: rng.below(2), backlog: rng.below(3) })
    shapes.push(shape)
  }

  for shape in shapes {
    for point in shape[rng.below(shape.size)..] + shape {
      for _ in 0..rng.below(4) { both.feed(point + (rng.float() - 0.5) * 0.2) }
    }
  }

  both.flush()
  expect not both.plain.announced.is_empty()
}
