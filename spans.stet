// Finds removed templates by their priorities and by where their waiting matches lie, without
// visiting the others. It's a treap, in which each node has bounds on all the spans under it.

import splitmix
import ./rank { Rank }

// One template's waiting matches. The oldest is start..end, and the newest ends at last_end.
pub data Span { rank: Rank, start: Int, end: Int, last_end: Int }

// A search gives the same answer in either order, but is only sure to be quick in the one it names.
pub type Order = by_start | by_end

pub type Spans { order: Order, root: Tree = none }
  claim every entry: Entry {
    if has(@root, entry) { entry == entry_for(entry.span, @order) }
  }

type Tree = Box<Node>?

// Entries are sorted by `at`, and then by template.
data Entry { at: Int, span: Span }

type Node { left: Tree, entry: Entry, right: Tree, bounds: Bounds }
  claim every other: Entry {
    (if has(@left, other) { other.is_before(@entry) and @bounds.covers(other.span) })
      and if has(@right, other) { @entry.is_before(other) and @bounds.covers(other.span) }
  }
  claim @bounds.covers(@entry.span)
  claim @bounds.first == @entry or has(@left, @bounds.first) or has(@right, @bounds.first)

data Bounds {
  // The entry whose rank precedes all the others.
  first: Entry,
  lowest_priority: Int,
  earliest_start: Int,
  earliest_end: Int,
  latest_end: Int,
  latest_last_end: Int,
}

pub fn Spans.new(order: Order) -> Spans {
  claim every span: Span { not result.has(span) }

  Spans { order }
}

pub fn Spans.add(edit self, span: Span) {
  proved require every other: Span {
    if @has(other) { other.rank.template != span.rank.template }
  }

  claim every other: Span { @has(other) == ((old self).has(other) or other == span) }

  entry = entry_for(span, @order)
  (before, after) = split(@root.take(), entry)
  @root = merge(merge(before, joined(none, entry, none)), after)
}

pub fn Spans.remove(edit self, span: Span) {
  claim every other: Span { @has(other) == ((old self).has(other) and other != span) }

  @root = without(@root.take(), entry_for(span, @order))
}

// The earliest start of a higher priority, or bound if that's sooner. Use the order by_start.
pub fn Spans.earliest_above(self, priority: Int, bound: Int) -> Int {
  claim result <= bound and every span: Span {
    if @has(span) and span.rank.priority > priority { result <= span.start }
  }

  claim result == bound or any span: Span {
    @has(span) and span.rank.priority > priority and span.start == result
  }

  earliest_above(@root, priority, bound)
}

// Of the spans whose `end` is past after and no later than by, the one that precedes the others.
// Use the order by_end.
pub fn Spans.first_ending_in(self, after: Int, by: Int) -> Span? {
  claim if result is some(first) { @has(first) and after < first.end <= by }
  claim every span: Span {
    if @has(span) and after < span.end <= by {
      result is some(first) and not span.rank.precedes(first.rank)
    }
  }

  first_ending_in(@root, after, by)?.span
}

// The spans of a lower priority that start before end, and whose last_end is past start.
pub fn Spans.overlapping_below(self, priority: Int, start: Int, end: Int) -> List<Span> {
  claim every span in result { @has(span) and span.overlaps_below(priority, start, end) }
  claim every span: Span {
    if @has(span) and span.overlaps_below(priority, start, end) { result.has(span) }
  }

  var found = List<Span>()
  collect_overlapping(@root, priority, start, end, edit found)
  found
}

// This and `first_ending_in` run for every sample, so the test that skips a tree isn't in the part
// that recurses.
inline fn earliest_above(tree: Tree, priority: Int, bound: Int) -> Int {
  claim is_earliest_above(result, tree, priority, bound)

  node = tree else return bound
  if node.bounds.first.span.rank.priority <= priority or node.bounds.earliest_start >= bound {
    return bound
  }

  node.earliest_above(priority, bound)
}

fn Node.earliest_above(self, priority: Int, bound: Int) -> Int {
  claim is_earliest_above(result, Box.of(self), priority, bound)

  var earliest = earliest_above(@left, priority, bound)
  if @entry.span.rank.priority > priority { earliest = min(earliest, @entry.span.start) }
  earliest_above(@right, priority, earliest)
}

inline fn first_ending_in(tree: Tree, after: Int, by: Int) -> Entry? {
  claim is_first_ending_in(result, tree, after, by)

  node = tree else return none
  if node.bounds.latest_end <= after or node.bounds.earliest_end > by { return none }
  node.first_ending_in(after, by)
}

fn Node.first_ending_in(self, after: Int, by: Int) -> Entry? {
  claim is_first_ending_in(result, Box.of(self), after, by)

  if after < @bounds.first.span.end <= by { return @bounds.first }
  own: Entry? = if after < @entry.span.end <= by { @entry } else { none }
  first_of(own, first_of(first_ending_in(@left, after, by), first_ending_in(@right, after, by)))
}

fn first_of(one: Entry?, other: Entry?) -> Entry? {
  a = one else return other
  b = other else return one
  if b.precedes(a) { b } else { a }
}

fn collect_overlapping(tree: Tree, priority: Int, start: Int, end: Int, edit found: List<Span>) {
  claim every span: Span {
    if (old found).has(span) { found.has(span) }
  }

  claim every span in found {
    (old found).has(span)
      or (span.overlaps_below(priority, start, end)
        and any entry: Entry { has(tree, entry) and entry.span == span })
  }

  claim every entry: Entry {
    if has(tree, entry) and entry.span.overlaps_below(priority, start, end) {
      found.has(entry.span)
    }
  }

  node = tree else return
  Bounds { lowest_priority, earliest_start, latest_last_end, .. } = node.bounds
  if lowest_priority >= priority or earliest_start >= end or latest_last_end <= start { return }

  if node.entry.span.overlaps_below(priority, start, end) { found.push(node.entry.span) }
  collect_overlapping(node.left, priority, start, end, edit found)
  collect_overlapping(node.right, priority, start, end, edit found)
}

pub fn Span.overlaps_below(self, priority: Int, start: Int, end: Int) -> Bool {
  @rank.priority < priority and @start < end and start < @last_end
}

// Returns the entries before the cut, and the rest.
fn split(take tree: Tree, cut: Entry) -> (Tree, Tree) {
  claim every each: Entry {
    has(result.0, each) == (has(old tree, each) and each.is_before(cut))
      and has(result.1, each) == (has(old tree, each) and not each.is_before(cut))
  }

  node = take tree else return (none, none)
  Node { left, entry, right, .. } = take node.value
  if entry.is_before(cut) {
    (before, after) = split(right, cut)
    (joined(left, entry, before), after)
  } else {
    (before, after) = split(left, cut)
    (before, joined(after, entry, right))
  }
}

// The heavier root goes on top. Weights are as good as random, which keeps the tree shallow.
// allow(deep-input): it goes no deeper than the two trees do.
fn merge(take before: Tree, take after: Tree) -> Tree {
  proved require every one: Entry {
    every other: Entry {
      if has(before, one) and has(after, other) { one.is_before(other) }
    }
  }

  decreases size_of(before) + size_of(after)

  claim terminates
  claim every entry: Entry {
    has(result, entry) == (has(old before, entry) or has(old after, entry))
  }

  first = take before else return after
  second = take after else return first
  if first.entry.weight() > second.entry.weight() {
    Node { left, entry, right, .. } = take first.value
    joined(left, entry, merge(right, second))
  } else {
    Node { left, entry, right, .. } = take second.value
    joined(merge(first, left), entry, right)
  }
}

fn without(take tree: Tree, unwanted: Entry) -> Tree {
  claim every entry: Entry {
    has(result, entry) == (has(old tree, entry) and entry != unwanted)
  }

  node = take tree else return none
  Node { left, entry, right, .. } = take node.value
  if entry == unwanted { return merge(left, right) }
  if unwanted.is_before(entry) {
    joined(without(left, unwanted), entry, right)
  } else {
    joined(left, entry, without(right, unwanted))
  }
}

fn joined(take left: Tree, entry: Entry, take right: Tree) -> Tree {
  proved require every other: Entry {
    (if has(left, other) { other.is_before(entry) })
      and if has(right, other) { entry.is_before(other) }
  }

  claim every other: Entry {
    has(result, other) == (has(old left, other) or other == entry or has(old right, other))
  }

  own = Bounds {
    first: entry,
    lowest_priority: entry.span.rank.priority,
    earliest_start: entry.span.start,
    earliest_end: entry.span.end,
    latest_end: entry.span.end,
    latest_last_end: entry.span.last_end,
  }

  bounds = own.widened(left).widened(right)
  Box.of(Node { left, entry, right, bounds })
}

fn Bounds.widened(self, tree: Tree) -> Bounds {
  other = tree?.bounds else return self
  Bounds {
    first: if other.first.precedes(@first) { other.first } else { @first },
    lowest_priority: min(@lowest_priority, other.lowest_priority),
    earliest_start: min(@earliest_start, other.earliest_start),
    earliest_end: min(@earliest_end, other.earliest_end),
    latest_end: max(@latest_end, other.latest_end),
    latest_last_end: max(@latest_last_end, other.latest_last_end),
  }
}

fn entry_for(span: Span, order: Order) -> Entry {
  Entry {
    at: match order {
      :by_start => span.start
      :by_end => span.end
    },
    span,
  }
}

fn Entry.is_before(self, other: Entry) -> Bool {
  @at < other.at or (@at == other.at and @span.rank.template < other.span.rank.template)
}

fn Entry.precedes(self, other: Entry) -> Bool { @span.rank.precedes(other.span.rank) }

fn Entry.weight(self) -> u64 { splitmix.mix(u64.wrap(@span.rank.template)) }

// The rest of this file defines the terms that the claims use.

pub spec fn Spans.has(self, span: Span) -> Bool {
  opaque
  has(@root, entry_for(span, @order))
}

spec fn has(tree: Tree, entry: Entry) -> Bool {
  tree is some(node) and (node.entry == entry or has(node.left, entry) or has(node.right, entry))
}

spec fn size_of(tree: Tree) -> Int {
  claim result >= 0

  node = tree else return 0
  size_of(node.left) + 1 + size_of(node.right)
}

spec fn is_earliest_above(start: Int, tree: Tree, priority: Int, bound: Int) -> Bool {
  start <= bound
    and (every entry: Entry {
      if has(tree, entry) and entry.span.rank.priority > priority { start <= entry.span.start }
    })
    and (start == bound or any entry: Entry {
      has(tree, entry) and entry.span.rank.priority > priority and entry.span.start == start
    })
}

spec fn is_first_ending_in(found: Entry?, tree: Tree, after: Int, by: Int) -> Bool {
  (if found is some(first) { has(tree, first) and after < first.span.end <= by })
    and every entry: Entry {
      if has(tree, entry) and after < entry.span.end <= by {
        found is some(first) and not entry.precedes(first)
      }
    }
}

spec fn Bounds.covers(self, span: Span) -> Bool {
  not span.rank.precedes(@first.span.rank)
    and @lowest_priority <= span.rank.priority
    and @earliest_start <= span.start
    and @earliest_end <= span.end <= @latest_end
    and span.last_end <= @latest_last_end
}
