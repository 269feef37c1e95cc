// Which station's readings the page shows.
import ../rules/calendar { day_on, month_around }
import ../rules/invent { invent }

pub live station = invent(0, :metric)

// An invented century opens on its last July.
pub live opening_dates =
  month_around(day_on(@station.last_year(), 7, 1) else panic("that's a date"))
