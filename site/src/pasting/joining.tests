test "a gap is filled, a blank erases nothing, and a difference goes by the tick" {
  (kept, offered) = (Weather { high: 310, rain: 40 }, Weather { high: 300, low: 160 })
  expect join(kept, offered, false) == Weather { high: 310, low: 160, rain: 40 }
  expect join(kept, offered, true) == Weather { high: 300, low: 160, rain: 40 }
}

test "a low above the high leaves both temperatures as they were, but not the rain" {
  (kept, offered) = (Weather { high: 200 }, Weather { high: 260, low: 220, rain: 30 })
  expect would_cross(kept, offered, false) and not would_cross(kept, offered, true)
  expect join(kept, offered, false) == Weather { high: 200, rain: 30 }
  expect join(kept, offered, true) == offered
}

test "the tick doesn't put a high below the kept low" {
  kept = Weather { high: 200, low: 100, rain: 0 }
  expect join(kept, Weather { high: 99, rain: 5 }, true) == Weather { ..kept, rain: 5 }
  expect join(kept, Weather { high: 100 }, true) == Weather { ..kept, high: 100 }
}
