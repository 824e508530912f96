// Decides each short count's answer: its group, and its figure or the reason that it has none.

import ./clock { Year }
import ./days { Day, Site }
import ./expansion { Method }
import ./groups { Group }
import ./rivals
import ./shape { Difference }
import ./suspect_zeros
import ./trials { Trial, Weekdays }

// What every count in a run is judged by. `year` is that of the groups' factors.
pub data Basis { groups: [Group], year: Year, tolerance: Difference, method: Method }
  where not groups.is_empty()

// `year` is the one that the figure is for, and `days` is how many were usable.
pub data Estimate { site: Text, year: Year, days: Int, left_out: Int, answer: Answer }

// `group` is a position among the basis's groups, and so is a `rival`.
pub type Answer =
  | too_few_days
  | unmatched(nearest: Difference)
  | matched(group: Size, difference: Difference, Decision)

pub data Decision { shared_days: Size, outcome: Outcome }

pub type Outcome =
  | too_few_shared_days
  | suspect_zeros(missing_share: Difference)
  | also_fits(rival: Size)
  | figure(Figure)

// These are in vehicles a day, and aren't rounded.
pub data Figure { aadt: F64, range: Range? }
pub data Range { low: F64, high: F64 }

pub fn Answer.figure(self) -> Figure? {
  if self is :matched(_, _, decision) and decision.outcome is :figure(figure) {
    figure
  } else {
    none
  }
}

// Trials are slow, and counts on the same weekdays have the same ones.
type KnownTrials = Map<Weekdays, List<Trial>>

// A range comes from the trials that have the same weekdays as the days that the figure rests on.
fn figure_for(shared: [Day], own: Size, basis: Basis, edit known: KnownTrials) -> Figure {
  require own < basis.groups.size
  claim expansion.scale(shared, basis.groups[own], basis.method) is some(aadt)
    and identical(result.aadt, aadt)

  aadt =
    expansion.scale(shared, basis.groups[own], basis.method) else panic("a shared day has a factor")
  weekdays = trials.weekdays_of(shared)
  tried = known.get_or_insert_by(weekdays, () => {
    trials.run(basis.groups, weekdays, basis.tolerance, basis.method)
  })

  multiples = trials.range_for(tried, basis.groups, own)
  Figure { aadt, range: multiples.map(by => Range { low: aadt * by.low, high: aadt * by.high }) }
}

// Whether a count that's matched to this group must go without a figure.
spec fn is_refused(usable: [Day], own: Size, basis: Basis) -> Bool {
  group = basis.groups[own]
  shared = expansion.shared_days(usable, group, basis.method)
  shared.size < 3
    or suspect_zeros.is_too_much(suspect_zeros.missing_share(shared, group.pattern), shared)
    or any other in 0..basis.groups.size {
      rivals.also_fits(usable, basis.groups, own, other, basis.tolerance)
    }
}

// Whether a count that's matched to this group has the figure that its days allow, or else none.
spec fn is_due(outcome: Outcome, usable: [Day], own: Size, basis: Basis) -> Bool {
  shared = expansion.shared_days(usable, basis.groups[own], basis.method)
  if is_refused(usable, own, basis) { return outcome is not :figure(_) }
  outcome is :figure(figure)
    and expansion.scale(shared, basis.groups[own], basis.method) is some(aadt)
    and identical(figure.aadt, aadt)
}

// If there are several reasons to give no figure, this has the first.
fn decide(usable: [Day], own: Size, basis: Basis, edit known: KnownTrials) -> Decision {
  require own < basis.groups.size
  claim is_due(result.outcome, usable, own, basis)

  group = basis.groups[own]
  shared = expansion.shared_days(usable, group, basis.method)
  outcome: Outcome = if shared.size < expansion.least_days {
    :too_few_shared_days
  } else if suspect_zeros.find(shared, group.pattern) is some(share) {
    :suspect_zeros(share)
  } else if rivals.find(usable, basis.groups, own, basis.tolerance) is some(rival) {
    :also_fits(rival)
  } else {
    :figure(figure_for(shared, own, basis, edit known))
  }

  Decision { shared_days: shared.size, outcome }
}

// Whether this is the group and the figure, or the lack of them, that a count's days allow.
pub spec fn is_allowed(answer: Answer, usable: [Day], basis: Basis) -> Bool {
  match expansion.assign(usable, basis.groups.map(group => group.pattern), basis.tolerance) {
    :too_few_days => answer is :too_few_days
    :unmatched(_) => answer is :unmatched(_)
    :matched(own, _) => own < basis.groups.size
      and answer is :matched(group, _, decision)
      and group == own
      and is_due(decision.outcome, usable, own, basis)
  }
}

// `counted` is the year of the short counts.
pub fn for_sites(sites: [Site], counted: Year, basis: Basis) -> List<Estimate> {
  claim result.size == sites.size and every at, site in sites {
    result[at].site == site.name and is_allowed(result[at].answer, site.days_in(counted), basis)
  }

  // Day factors have the growth since the factors' year in them, so they take it out of the figure.
  year = if basis.method is :same_days { basis.year } else { counted }

  patterns = basis.groups.map(group => group.pattern)
  var all = List<Estimate>(), known = KnownTrials()
  for site in sites {
    usable = site.days_in(counted)
    answer: Answer = match expansion.assign(usable, patterns, basis.tolerance) {
      :too_few_days => :too_few_days
      :unmatched(nearest) => :unmatched(nearest)
      :matched(own, difference) => :matched(own, difference, decide(usable, own, basis, edit known))
    }

    left_out = site.days.size + site.left_out.size - usable.size
    all.push(Estimate { site: site.name, year, days: usable.size, left_out, answer })
  }

  all
}
