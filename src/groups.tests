import ./roads { Road, commuter, visitor }
import ./samples { is_near }

fn outline(groups: [Group]) -> List<Text> {
  groups.map(group => {
    names = group.members.map(member => member.name).join(" ")
    "{group.name}: {names}"
  })
}

test "counters are grouped by pattern and not by size" {
  all = [
    commuter.counter("a"),
    visitor.counter("b"),
    Road { ..commuter, size: 90 }.counter("c"),
    Road { ..visitor, august: 240 }.counter("d"),
    Road { use: :night_freight }.counter("e"),
  ]
  expect outline(form_groups(all, 12)) == ["commuter: a c", "summer visitor: b d", "general: e"]
}

test "the same hours with another season make another group" {
  all = [visitor.counter("a"), Road { ..visitor, august: 600 }.counter("b")]
  expect outline(form_groups(all, 12)) == ["summer visitor: a", "summer visitor 2: b"]
}

test "two counters share a group right at the tolerance" {
  all = [commuter.counter("a"), Road { ..commuter, august: 150 }.counter("b")]
  apart = all[0].pattern.difference(all[1].pattern)
  expect outline(form_groups(all, apart)) == ["commuter: a b"]
  expect outline(form_groups(all, apart - 0.1)) == ["commuter: a", "commuter 2: b"]
}

test "a busy counter has no more say in its group's factors than a quiet one" {
  all = [commuter.counter("a"), Road { use: :commuter, size: 500, august: 150 }.counter("b")]
  expected = all.sum(counter => counter.pattern.month_factors[7]) / 2.0
  expect is_near(form_groups(all, 12)[0].pattern.month_factors[7], expected, 1e-9)
}

type Point = Int where 0 <= it <= 40

fn distances(points: [Point]) -> List<List<Difference>> {
  points.map(a => points.map(b => Difference.units((a - b).abs() * 10)))
}

test "a counter between two others joins the closer, and doesn't chain them" {
  labels = label_groups(distances([0, 10, 18]), 12)
  expect labels[1] == labels[2] and labels[0] != labels[1]
}

test "two groups stay apart only if some of their counters are unlike" (points: List<Point>) {
  labels = label_groups(distances(points), 12)
  for first in Set.of(labels) {
    for second in Set.of(labels) {
      var both = List<Point>()
      for at, label in labels {
        if label == first or label == second { both.push(points[at]) }
      }

      both.sort()
      expect (both[both.size - 1] - both[0] <= 12) == (first == second)
    }
  }
}
