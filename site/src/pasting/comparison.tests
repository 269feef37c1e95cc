import ../rules/examples { day }
import ./sample_tables { sheet_from, station_from }

fn compared(kept: Str, offered: Str, prefers_new: Bool) -> Comparison {
  header = "date,high,low,rain"
  compare(station_from("{header}\n{kept}"), sheet_from("{header}\n{offered}"), prefers_new)
}

fn figures(comparison: Comparison) -> List<(Int, Int, Int)> {
  comparison.counts.map(count => (count.new, count.same, count.different))
}

test "readings are compared once they're rounded, and a missing one isn't counted" {
  comparison = compared(
    "2025-07-01,30,15,2\n2026-07-01,31,16,4",
    "2026-07-01,30,16.04,M\n2026-07-02,25,14,0",
    each(false, true),
  )
  expect figures(comparison) == [(1, 0, 1), (1, 1, 0), (1, 0, 0)] and comparison.crossed.is_empty()
  expect comparison.earliest
    == [Difference { day: day("2026-07-01"), measure: :high, kept: 310, offered: 300 }]
}

test "a temperature that would cross the other isn't new" {
  unticked = compared("2026-07-01,20,,", "2026-07-01,26,22,3", false)
  expect figures(unticked) == [(0, 0, 1), (0, 0, 0), (1, 0, 0)]
  expect unticked.crossed == [day("2026-07-01")]

  ticked = compared("2026-07-01,20,,", "2026-07-01,26,22,3", true)
  expect figures(ticked) == [(0, 0, 1), (1, 0, 0), (1, 0, 0)] and ticked.crossed.is_empty()
}

test "all differences are counted, and the earliest five are listed" {
  comparison = compared(
    "2026-07-01,20,10,0\n2026-07-02,20,10,0\n2026-07-03,20,10,0",
    "2026-07-03,23,13,3\n2026-07-02,22,12,2\n2026-07-01,20,11,0",
    false,
  )
  expect figures(comparison) == [(0, 1, 2), (0, 0, 3), (0, 1, 2)]
  expect comparison.earliest.map(it => it.offered) == [110, 220, 120, 20, 230]
}
