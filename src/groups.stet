// Groups the permanent counters by pattern.

import ./counters { Counter }
import ./pattern { Pattern }
import ./shape { Difference }

pub type Group {
  pub readonly name: Text,
  pub readonly members: List<Counter>,
  pub readonly pattern: Pattern,
}

fn Group.new(name: Str, take members: List<Counter>) -> Group {
  Group { name, pattern: pattern.mean(members.map(member => member.pattern)), members }
}

// `labels` gives each counter's group, and `apart` the difference between each two counters.
spec fn groups_are_alike(labels: [Int], apart: [List<Difference>], tolerance: Difference) -> Bool {
  labels.size == apart.size and every a in 0..labels.size {
    apart[a].size == labels.size and every b in 0..labels.size {
      if a != b and labels[a] == labels[b] { apart[a][b] <= tolerance }
    }
  }
}

// Asking that every pair be alike, and not just one, keeps a road that's between two patterns from
// chaining them together.
fn join_if_alike(
  edit labels: List<Int>,
  first: Int,
  second: Int,
  apart: [List<Difference>],
  tolerance: Difference,
) {
  proved require groups_are_alike(labels, apart, tolerance)
  claim groups_are_alike(labels, apart, tolerance)

  joined = labels.map(label => if label == first { second } else { label })
  is_alike = every a in 0..labels.size {
    joined[a] != second
      or every b in 0..labels.size { joined[b] != second or apart[a][b] <= tolerance }
  }

  if is_alike { labels = joined }
}

// Joins the closest counters first.
fn label_groups(apart: [List<Difference>], tolerance: Difference) -> List<Int> {
  require every row in apart { row.size == apart.size }
  claim groups_are_alike(result, apart, tolerance)

  var pairs = List<(Size, Size)>()
  for a in 0..apart.size {
    for b in 0..a {
      if apart[a][b] <= tolerance { pairs.push((a, b)) }
    }
  }

  pairs.sort_by(((a, b)) => apart[a][b])
  var labels = List.filled_by(apart.size, at => Int(at))
  for (a, b) in pairs {
    (first, second) = (labels[a], labels[b])
    if first != second { join_if_alike(edit labels, first, second, apart, tolerance) }
  }

  labels
}

// The groups are in the order of their first members.
pub fn form_groups(counters: [Counter], tolerance: Difference) -> List<Group> {
  apart = counters.map(a => counters.map(b => a.pattern.difference(b.pattern)))
  var by_label = Map<Int, List<Counter>>()
  for at, label in label_groups(apart, tolerance) {
    by_label.get_or_insert(label, []).push(counters[at])
  }

  var groups = List<Group>(), uses = Map<Text, Int>()
  for _, members in by_label {
    description = pattern.mean(members.map(member => member.pattern)).description()
    uses.increment(description)
    name = if uses[description] == 1 { description } else { "{description} {uses[description]}" }
    groups.push(Group(name, members))
  }

  groups
}
