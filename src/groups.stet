// Groups the permanent counters by pattern.

import ./counters { Counter }
import ./pattern { Pattern }
import ./shape { Difference }

pub type Group {
  pub readonly name: Text,
  pub readonly members: List<Counter>,
  pub readonly pattern: Pattern,
}
  claim not @members.is_empty()
    and identical(@pattern, pattern.mean(@members.map(member => member.pattern)))

fn Group.new(name: Str, take members: List<Counter>) -> Group {
  claim identical(result.members, old members)

  Group { name, pattern: pattern.mean(members.map(member => member.pattern)), members }
}

// The group as if this counter had never been there, or none if it's the only member.
pub fn Group.without(self, site: Str) -> Group? {
  claim (result is none) == @members.all(member => member.name == site)
  claim if result is some(rest) {
    identical(rest.members, @members.filter(member => member.name != site))
      and every other in rest.members { other.name != site }
  }

  others = @members.filter(member => member.name != site)
  if others.is_empty() { none } else { Group(@name, others) }
}

// `labels` gives each counter's group, and `apart` the difference between each two counters.
spec fn groups_are_alike(labels: [Int], apart: [List<Difference>], tolerance: Difference) -> Bool {
  labels.size == apart.size and every a in 0..labels.size {
    apart[a].size == labels.size and every b in 0..labels.size {
      if a != b and labels[a] == labels[b] { apart[a][b] <= tolerance }
    }
  }
}

// Asking that every pair be alike, and not just one, keeps a road that's between two patterns from
// chaining them together.
fn join_if_alike(
  edit labels: List<Int>,
  first: Int,
  second: Int,
  apart: [List<Difference>],
  tolerance: Difference,
) {
  proved require groups_are_alike(labels, apart, tolerance)
  claim groups_are_alike(labels, apart, tolerance)

  joined = labels.map(label => if label == first { second } else { label })
  is_alike = every a in 0..labels.size {
    joined[a] != second
      or every b in 0..labels.size { joined[b] != second or apart[a][b] <= tolerance }
  }

  if is_alike { labels = joined }
}

// Joins the closest counters first.
fn label_groups(apart: [List<Difference>], tolerance: Difference) -> List<Int> {
  require every row in apart { row.size == apart.size }
  claim groups_are_alike(result, apart, tolerance)

  var pairs = List<(Size, Size)>()
  for a in 0..apart.size {
    for b in 0..a {
      if apart[a][b] <= tolerance { pairs.push((a, b)) }
    }
  }

  pairs.sort_by(((a, b)) => apart[a][b])
  var labels = List.filled_by(apart.size, at => Int(at))
  for (a, b) in pairs {
    (first, second) = (labels[a], labels[b])
    if first != second { join_if_alike(edit labels, first, second, apart, tolerance) }
  }

  labels
}

spec fn are_alike(members: [Counter], tolerance: Difference) -> Bool {
  every a, first in members {
    every b, second in members {
      a == b or first.pattern.difference(second.pattern) <= tolerance
    }
  }
}

// The positions that have each label, in the order of their first.
fn gather(labels: [Int]) -> List<List<Size>> {
  claim result.sum(positions => positions.size) == labels.size
  claim every at in 0..labels.size {
    any positions in result { positions.has(at) }
  }

  claim every positions in result {
    not positions.is_empty() and every a, first in positions {
      first < labels.size and every b, second in positions {
        a == b or (first != second and labels.get(first) == labels.get(second))
      }
    }
  }

  var by_label = Map<Int, List<Size>>()
  for at, label in labels {
    invariant by_label.values().sum(positions => positions.size) == at
    invariant every done in 0..at {
      by_label.get(labels[done]) is some(positions) and positions.has(done)
    }

    invariant every key, positions in by_label {
      not positions.is_empty() and every a, first in positions {
        first < at and labels[first] == key and every b in 0..a { positions[b] < first }
      }
    }

    by_label.get_or_insert(label, []).push(at)
  }

  by_label.values()
}

// The groups are in the order of their first members.
pub fn form_groups(counters: [Counter], tolerance: Difference) -> List<Group> {
  claim every group in result { are_alike(group.members, tolerance) }

  // Each counter is in one group.
  claim result.sum(group => group.members.size) == counters.size
  claim every counter in counters {
    any group in result {
      any member in group.members { identical(member, counter) }
    }
  }

  apart = counters.map(a => counters.map(b => a.pattern.difference(b.pattern)))
  gathered = gather(label_groups(apart, tolerance))
  var groups = List<Group>(), uses = Map<Text, Int>()
  for done, positions in gathered {
    invariant groups.size == done
    invariant every i, group in groups {
      identical(group.members, gathered[i].map(at => counters[at]))
    }

    invariant every group in groups { are_alike(group.members, tolerance) }

    members = positions.map(at => counters[at])
    prove are_alike(members, tolerance)
    description = pattern.mean(members.map(member => member.pattern)).description()
    uses.increment(description)
    name = if uses[description] == 1 { description } else { "{description} {uses[description]}" }
    groups.push(Group(name, members))
  }

  groups
}
