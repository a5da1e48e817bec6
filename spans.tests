import random

fn random_span(template: Int, edit rng: random.Rng) -> Span {
  start = rng.below(30)
  end = start + 1 + rng.below(6)
  Span { rank: Rank { priority: rng.below(5), template }, start, end, last_end: end + rng.below(6) }
}

test "every search agrees with a plain list" (seed: u32, order: Order) {
  var rng = random.new(seed), spans = Spans.new(order), plain = List<Span>()
  for template in 0..100 {
    plain.push(random_span(template, edit rng))
    spans.add(plain[plain.size - 1])
    if rng.below(2) == 0 { spans.remove(plain.remove(rng.below(plain.size))) }

    Span { rank: Rank { priority, .. }, start, end, .. } = random_span(0, edit rng)
    higher = plain.filter(span => span.rank.priority > priority)
    expect spans.earliest_above(priority, end) == (higher.map(span => span.start) + [end]).min()
    expect spans.first_ending_in(start, end)
      == plain
        .filter(span => start < span.end <= end)
        .sorted_by(span => -span.rank.priority)
        .first()
    expect spans.overlapping_below(priority, start, end).sorted_by(span => span.rank.template)
      == plain.filter(
        span => span.rank.priority < priority and span.start < end and start < span.last_end
      )
  }
}

fn depth(tree: Tree) -> Int {
  node = tree else return 0
  1 + max(depth(node.left), depth(node.right))
}

test "the tree stays shallow when spans come in order, or all at one place" {
  stride = each(-1, 0, 1)
  var spans = Spans.new(each(Order.all))
  for template in 0..10_000 {
    at = template * stride
    spans.add(Span {
      rank: Rank { priority: 0, template },
      start: at,
      end: at + 1,
      last_end: at + 1,
    })
  }

  expect depth(spans.root) < 45
}
