// A plain model of her results, which generated scenes compare the server with. It shares no code
// with the server.
import server/scenarios { Reply, day }
import ../device { Device, afternoon, typed }
import ./replies { settings_in, sums_at }

pub table Pace | step_ms: Int {
  fast         | 800
  middling     | 900
  slow         | 1000
}

pub table Outcome | kept: Int | undone: Int {
  only_slips      | 0         | 40
  mixed           | 30        | 10
  one_slip        | 0         | 1
  no_slips        | 60        | 0
}

// The days lie either side of the end of a week, and of 90 days apart.
pub table When | day: Int {
  first        | 0
  sunday       | 6
  monday       | 7
  day_90       | 90
  day_97       | 97
}

// A plain model of a session that `typed` makes.
pub data Sitting { step_ms: Int, kept: Int = 0, undone: Int = 0 }

pub fn Sitting.device(self) -> Device { typed(@step_ms, @kept, @undone) }

// Her useful selections and typing time at one speed.
pub fn add_up(sittings: [Sitting], step_ms: Int) -> (Int, Int) {
  matching = sittings.filter(sitting => sitting.step_ms == step_ms)
  steps = matching.sum(sitting => 4 * sitting.kept + 8 * sitting.undone)
  (matching.sum(sitting => sitting.kept), steps * step_ms)
}

pub fn expect_supported(reply: Reply, sittings: [Sitting]) {
  if reply.json_at("suggestions.0.change_to") == "null" { return }
  (from, to) = (reply.int_at("current.step_ms"), reply.int_at("suggestions.0.change_to.step_ms"))
  (usual, usual_ms) = add_up(sittings, from)
  (new, new_ms) = add_up(sittings, to)
  expect to >= from or 100 * new * usual_ms >= 105 * usual * new_ms
}

// A plain model of an entry. All of its sessions have one speed.
pub data Dated { date: Moment, sittings: List<Sitting> }

// A plain model of a batch, which is the sessions that went into it.
pub fn as_entry(batch: [Dated]) -> Dated {
  date = batch.map(session => session.date).max() else panic("it has a session")
  Dated { date, sittings: batch.flat_map(session => session.sittings) }
}

pub fn plain_recent(dated: [Dated]) -> List<Sitting> {
  var taken = List<Sitting>()
  newest_first = dated.sorted_by(entry => entry.date).reversed()
  for entry in newest_first {
    step_ms = entry.sittings[0].step_ms
    selections = taken.sum(one => if one.step_ms == step_ms { one.kept + one.undone } else { 0 })
    has_enough = selections >= 300 and add_up(taken, step_ms).1 >= 180_000
    if not has_enough and entry.date + day * 90 >= newest_first[0].date {
      taken.extend(entry.sittings)
    }
  }

  taken
}

pub fn expect_from(dated: [Dated], by_setting: Reply, progress: Reply) {
  for at, setting in settings_in(by_setting, "settings") {
    expect sums_at(by_setting, "settings.{at}.recent")
      == add_up(plain_recent(dated), setting.step_ms)
  }

  var rows = List<(Text, Int, (Int, Int))>()
  for (monday, week) in [
    (91, "2024-04-01"),
    (84, "2024-03-25"),
    (7, "2024-01-08"),
    (0, "2024-01-01"),
  ] {
    within_week = dated.filter(entry => afternoon(monday) <= entry.date < afternoon(monday + 7))
    for pace in Pace.all {
      sums = add_up(within_week.flat_map(entry => entry.sittings), pace.step_ms)
      if sums != (0, 0) { rows.push((week, pace.step_ms, sums)) }
    }
  }

  expect rows == List.filled_by(progress.int_at("weeks.size"), at => {
    step_ms = progress.int_at("weeks.{at}.setting.step_ms")
    (progress.text_at("weeks.{at}.week"), step_ms, sums_at(progress, "weeks.{at}.output"))
  })
}
