// Examples of a template's `shortest` and `longest`. Each gives every announcement.

import spotter { Template }
import ./helpers { blip_and_spike, five, patient_staller, peak, staller, steady, timeline, told }

test "with lengths, a cycle is found, and a spike and a long run aren't" {
  kettle = Template { shape: [0.0, 0.0, 2.0, 2.0, 2.0, 2.0, 0.0, 0.0], limit: 0.5 }
  stream =
    [0.0, 2.0] + steady(6, 0.0) + steady(4, 2.0) + steady(3, 0.0) + steady(10, 2.0) + steady(3, 0.0)
  expect timeline([Template { ..kettle, shortest: 5, longest: 8 }], stream)
    == [told(7, 13, after: 13)]
  expect timeline([kettle], stream)
    == [told(0, 3, after: 3), told(7, 13, after: 13), told(14, 26, after: 26)]
}

test "both lengths are inclusive" {
  templates = [Template { ..peak, shortest: 4, longest: 5 }]
  expect timeline(templates, [0.0, 5.0, 0.0]).is_empty()
  expect timeline(templates, [0.0, 5.0, 5.0, 0.0]) == [told(0, 4, after: 4)]
  expect timeline(templates, [0.0, 5.0, 5.0, 5.0, 0.0]) == [told(0, 5, after: 5)]
  expect timeline(templates, [0.0, 5.0, 5.0, 5.0, 5.0, 0.0]).is_empty()
}

test "an alignment can't sit through a pause for more than the longest" {
  stream = [0.0, 52.0, 1.0] + steady(1000, 0.0) + [53.0, 0.0]
  expect timeline([Template { ..blip_and_spike, longest: 10 }], stream)
    == [told(0, 3, after: 12, distance: 6.0), told(1002, 1005, after: none, distance: 10.0)]
  expect timeline([blip_and_spike], stream) == [told(0, 3, after: 1004, distance: 6.0)]
}

test "an alignment holds no lower match back, from the very sample that gives it up" {
  high = Template { ..staller, longest: 4 }
  expect timeline([high, five], [0.0, 5.0, 5.0, 5.0, 5.0, 9.0]) == [
    told(1, 2, after: 4, template: 1),
    told(2, 3, after: 4, template: 1),
    told(3, 4, after: 4, template: 1),
    told(4, 5, after: 5, template: 1),
  ]
}

test "an alignment that's later given up can hide one that would have fitted" {
  templates = [Template { ..blip_and_spike, longest: 5 }]
  expect timeline(templates, [1.0] + steady(2, 0.0) + [50.0, 0.0]) == [told(0, 5, after: 5)]
  expect timeline(templates, [1.0] + steady(each(3, 4), 0.0) + [50.0, 0.0]).is_empty()
  expect timeline(templates, [1.0] + steady(5, 0.0) + [50.0, 0.0])
    == [told(5, 8, after: 8, distance: 1.0)]
}

test "keeping one idle point at the shape's start finds a match that a longest would hide" {
  one_idle_point = Template { ..blip_and_spike, shape: [0.0, 50.0, 0.0], longest: 5 }
  expect timeline([one_idle_point], [1.0, 0.0, 0.0, 0.0, 50.0, 0.0]) == [told(3, 6, after: 6)]
}

test "a shape may have more points than its longest, or fewer than its shortest" {
  expect timeline([Template { shape: steady(100, 5.0), limit: 0.0, longest: 1 }], [5.0])
    == [told(0, 1, after: 1)]
  expect timeline(
    [Template { ..peak, shortest: 100, longest: 100 }],
    [0.0] + steady(98, 5.0) + [0.0],
  ) == [told(0, 100, after: 100)]
}

test "a shape with one idle point at each end measures a spike without the rest around it" {
  stream = steady(9, 0.0) + [5.0] + steady(9, 0.0)
  expect timeline([Template { ..peak, shortest: 3 }], stream) == [told(8, 11, after: 11)]
  expect timeline([Template { ..peak, shortest: 4 }], stream).is_empty()
}

test "a match that's too short silences nothing" {
  templates = [Template { ..peak, priority: 1, shortest: 4 }, five]
  expect timeline(templates, [0.0, 5.0, 0.0]) == [told(1, 2, after: 3, template: 1)]
  expect timeline(templates, [0.0, 5.0, 5.0, 0.0]) == [told(0, 4, after: 4)]
}

test "a stretch that's too short still replaces a dearer candidate" {
  template = Template { ..peak, limit: 5.0, shortest: 4 }
  expect timeline([template], [0.0, 4.0, 4.0, 4.0, 1.0]) == [told(0, 5, after: none, distance: 4.0)]
  expect timeline([template], [0.0, 4.0, 4.0, 4.0, 1.0, 5.0, 0.0]).is_empty()
}

// The high one's candidate is 0..2, which is held for as long as the stream stays at 5.
test "a short candidate holds lower priorities back, until a sample or a flush discards it" {
  templates = [Template { shape: [0.0, 5.0, 7.0], limit: 4.0, priority: 1, shortest: 3 }, five]
  expect timeline(templates, [0.0, 5.0]) == [told(1, 2, after: none, template: 1)]
  expect timeline(templates, [0.0, 5.0, 99.0]) == [told(1, 2, after: 3, template: 1)]
}

test "a match that's too short takes no room in the backlog" {
  low = Template { ..peak, shortest: 4, backlog: 1 }
  stream = [-1e6, 0.0, 5.0, 5.0, 0.0, 0.0, 5.0, 0.0, 0.0, 5.0, 0.0]
  expect timeline([low, patient_staller(priority: 1)], stream) == [told(1, 5, after: none)]
}

test "a flat shape fits one sample best, so no run of it is long enough" {
  expect timeline([Template { shape: steady(4, 5.0), limit: 1.0, shortest: 2 }], steady(9, 5.0))
    .is_empty()
}

test "a huge length costs nothing" {
  huge = Int.max_value()
  stream = [7.0, 0.0, 5.0, 0.0]
  expect timeline([Template { ..peak, longest: huge }], stream) == [told(1, 4, after: 4)]
  expect timeline([Template { ..peak, shortest: huge, longest: each(none, huge) }], stream)
    .is_empty()
}
