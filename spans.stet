// Finds removed templates by their priorities and by where their waiting matches lie, without
// visiting the others. It's a treap, in which each node has bounds on all the spans under it.

import splitmix

// A template's place in the order of announcements.
pub data Rank { priority: Int, template: Int }

pub fn Rank.precedes(self, other: Rank) -> Bool {
  @priority > other.priority or (@priority == other.priority and @template < other.template)
}

// One template's waiting matches. The oldest is start..end, and the newest ends at last_end.
pub data Span { rank: Rank, start: Int, end: Int, last_end: Int }

// A search gives the same answer in either order, but is only sure to be quick in the one it names.
pub type Order = by_start | by_end

pub type Spans { order: Order, root: Tree = none }

type Tree = Box<Node>?

// No two spans have the same key, since it includes the template.
data Key { at: Int, template: Int }

type Node { left: Tree, key: Key, span: Span, right: Tree, bounds: Bounds }

data Bounds {
  // The span that precedes all the others.
  first: Span,
  lowest_priority: Int,
  earliest_start: Int,
  earliest_end: Int,
  latest_end: Int,
  latest_last_end: Int,
}

pub fn Spans.new(order: Order) -> Spans { Spans { order } }

pub fn Spans.add(edit self, span: Span) {
  key = key_of(span, @order)
  (before, after) = split(@root.take(), key)
  @root = merge(merge(before, joined(none, key, span, none)), after)
}

pub fn Spans.remove(edit self, span: Span) { @root = without(@root.take(), key_of(span, @order)) }

// The earliest start of a higher priority, or bound if that's sooner. Use the order by_start.
pub fn Spans.earliest_above(self, priority: Int, bound: Int) -> Int {
  earliest_above(@root, priority, bound)
}

// Of the spans whose `end` is past after and no later than by, the one that precedes the others.
// Use the order by_end.
pub fn Spans.first_ending_in(self, after: Int, by: Int) -> Span? {
  first_ending_in(@root, after, by)
}

// The spans of a lower priority that start before end, and whose last_end is past start.
pub fn Spans.overlapping_below(self, priority: Int, start: Int, end: Int) -> List<Span> {
  var found = List<Span>()
  collect_overlapping(@root, priority, start, end, edit found)
  found
}

// This and `first_ending_in` run for every sample, so the test that skips a tree isn't in the part
// that recurses.
inline fn earliest_above(tree: Tree, priority: Int, bound: Int) -> Int {
  node = tree else return bound
  if node.bounds.first.rank.priority <= priority or node.bounds.earliest_start >= bound {
    return bound
  }

  node.earliest_above(priority, bound)
}

fn Node.earliest_above(self, priority: Int, bound: Int) -> Int {
  var earliest = earliest_above(@left, priority, bound)
  if @span.rank.priority > priority { earliest = min(earliest, @span.start) }
  earliest_above(@right, priority, earliest)
}

inline fn first_ending_in(tree: Tree, after: Int, by: Int) -> Span? {
  node = tree else return none
  if node.bounds.latest_end <= after or node.bounds.earliest_end > by { return none }
  node.first_ending_in(after, by)
}

fn Node.first_ending_in(self, after: Int, by: Int) -> Span? {
  if after < @bounds.first.end <= by { return @bounds.first }
  own: Span? = if after < @span.end <= by { @span } else { none }
  first_of(own, first_of(first_ending_in(@left, after, by), first_ending_in(@right, after, by)))
}

fn first_of(one: Span?, other: Span?) -> Span? {
  a = one else return other
  b = other else return one
  if b.rank.precedes(a.rank) { b } else { a }
}

fn collect_overlapping(tree: Tree, priority: Int, start: Int, end: Int, edit found: List<Span>) {
  node = tree else return
  Bounds { lowest_priority, earliest_start, latest_last_end, .. } = node.bounds
  if lowest_priority >= priority or earliest_start >= end or latest_last_end <= start { return }

  if node.span.rank.priority < priority and node.span.start < end and start < node.span.last_end {
    found.push(node.span)
  }

  collect_overlapping(node.left, priority, start, end, edit found)
  collect_overlapping(node.right, priority, start, end, edit found)
}

// Returns the spans before the key, and the rest.
fn split(take tree: Tree, cut: Key) -> (Tree, Tree) {
  node = take tree else return (none, none)
  Node { left, key, span, right, .. } = take node.value
  if key.is_before(cut) {
    (before, after) = split(right, cut)
    (joined(left, key, span, before), after)
  } else {
    (before, after) = split(left, cut)
    (before, joined(after, key, span, right))
  }
}

// The heavier root goes on top. Weights are as good as random, which keeps the tree shallow.
// allow(deep-input): it goes no deeper than the two trees do.
fn merge(take before: Tree, take after: Tree) -> Tree {
  claim terminates

  first = take before else return after
  second = take after else return first
  if first.key.weight() > second.key.weight() {
    Node { left, key, span, right, .. } = take first.value
    joined(left, key, span, merge(right, second))
  } else {
    Node { left, key, span, right, .. } = take second.value
    joined(merge(first, left), key, span, right)
  }
}

fn without(take tree: Tree, unwanted: Key) -> Tree {
  node = take tree else return none
  Node { left, key, span, right, .. } = take node.value
  if unwanted.is_before(key) { return joined(without(left, unwanted), key, span, right) }
  if key.is_before(unwanted) { return joined(left, key, span, without(right, unwanted)) }
  merge(left, right)
}

fn joined(take left: Tree, key: Key, span: Span, take right: Tree) -> Tree {
  own = Bounds {
    first: span,
    lowest_priority: span.rank.priority,
    earliest_start: span.start,
    earliest_end: span.end,
    latest_end: span.end,
    latest_last_end: span.last_end,
  }

  bounds = own.widened(left).widened(right)
  Box.of(Node { left, key, span, right, bounds })
}

fn Bounds.widened(self, tree: Tree) -> Bounds {
  other = tree?.bounds else return self
  Bounds {
    first: if other.first.rank.precedes(@first.rank) { other.first } else { @first },
    lowest_priority: min(@lowest_priority, other.lowest_priority),
    earliest_start: min(@earliest_start, other.earliest_start),
    earliest_end: min(@earliest_end, other.earliest_end),
    latest_end: max(@latest_end, other.latest_end),
    latest_last_end: max(@latest_last_end, other.latest_last_end),
  }
}

fn key_of(span: Span, order: Order) -> Key {
  at = match order {
    :by_start => span.start
    :by_end => span.end
  }

  Key { at, template: span.rank.template }
}

fn Key.is_before(self, other: Key) -> Bool {
  @at < other.at or (@at == other.at and @template < other.template)
}

fn Key.weight(self) -> u64 { splitmix.mix(u64.wrap(@template)) }
