import random
import ./counters
import ./expansion { Method }
import ./groups
import ./reports { printed_rows }
import ./roads { Road, commuter }
import ./samples { dates, first_weeks, site_with }

// This goes by the road's true traffic, and not by the rule.
test "a counter that roadworks set apart never puts a figure out by over 1.5 times" (seed: u64) {
  var rng = random.new(seed)
  (from, months, percent) = (1 + rng.below(8), 3 + rng.below(3), [10, 20, 30, 300][rng.below(4)])
  works = site_with("works", first_weeks(), (day, hour) => {
    commuter.count(day, hour) * (if from <= day.month < from + months { percent } else { 100 })
      / 100
  })

  var both =
    [works, commuter.counted("sound", first_weeks())].map(site => counters.measure(site, 2026))
  truth = both[1].annual_average
  rng.shuffle(edit both)
  all = groups.form_groups(both, 12)
  expect all.size == 2

  sites = first_weeks().chunks(7).map(week => commuter.counted("road", week))
  for method in Method.all {
    for row in printed_rows(sites, all, method: method) {
      if row["aadt"].to_float() is some(aadt) {
        // The figure has been rounded.
        expect truth / 1.5 - 0.5 <= aadt <= truth * 1.5 + 0.5
      } else {
        expect row["note"] == "also fits {all[1].name}"
      }
    }
  }
}

// A counter whose hours are `tenths` of a percent from even. It has `june` parts of traffic on a
// day in June, and 128 on any other. So with 201, June has just 1.5 times its average.
data Made { tenths: Int, june: Int }

// The note for a road that's even all day, when each of these counters is a group alone.
fn note_for(made: [Made], tolerance: Difference = 12) -> Text {
  measured = List.filled_by(made.size, at => {
    site = site_with("{at}", first_weeks(), (day, hour) => {
      tilt = made[at].tenths * if hour < 12 { -1 } else { 1 }
      (500 + tilt) * if day.month == 6 { made[at].june } else { 128 }
    })

    counters.measure(site, 2026)
  })

  road = site_with("road", dates("2026-06-01", "2026-06-07"), (_, _) => 100)
  all = groups.form_groups(measured, 0)
  printed_rows([road], all, tolerance)[0]["note"]
}

const has_a_figure = "no range: one counter in group"

test "a rival is within the tolerance, and at most 5.0 points further than the closest group" {
  closest = Made { tenths: 20, june: 128 }
  expect note_for([closest, Made { tenths: 70, june: 300 }]) == "also fits general 2"
  expect note_for([closest, Made { tenths: 71, june: 300 }]) == has_a_figure
  expect note_for([closest, Made { tenths: 40, june: 300 }], 4) == "also fits general 2"
  expect note_for([closest, Made { tenths: 41, june: 300 }], 4) == has_a_figure
}

test "one figure has to be over 1.5 times the other, whichever is the larger" {
  (flat, peaked) = each((0, 10), (10, 0), (7, 13), (33, 21))
  (june, note) = each((201, has_a_figure), (202, "also fits general 2"))
  made = [Made { tenths: flat, june: 128 }, Made { tenths: peaked, june }]
  expect note_for(made.sorted_by(counter => counter.tenths)) == note
}

test "the note names the closest rival, or the first that's listed in a tie" {
  made = [(30, 300), (0, 128), (10, 130), (20, 400), (-20, 500)]
  expect note_for(made.map(((tenths, june)) => Made { tenths, june })) == "also fits general 4"
}

test "with --same-days, rivals are still judged by month and weekday factors on all usable days" {
  // The shared days are in April, where the two groups agree. The rest are in the roadworks.
  works = site_with("works", first_weeks(), (day, _) => if day.month is 5..=7 { 30 } else { 100 })
  sound = site_with("sound", first_weeks(), (_, _) => 100)
  all = groups.form_groups([sound, works].map(site => counters.measure(site, 2026)), 12)
  (last, note) = each(("2026-05-09", has_a_figure), ("2026-05-31", "also fits general 2"))
  counted = dates("2026-04-02", "2026-04-04") + dates("2026-05-08", last)
  road = site_with("road", counted, (_, _) => 10)
  row = printed_rows([road], all, method: :same_days)[0]
  expect (row["shared"], row["note"]) == ("3", note)
}
