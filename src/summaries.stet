// What she, or a helper, is shown. None of it has the order of any keys.
part unbatched

import json { Json }
import time { Date }
import server/http { Response }
import ./entries
import ./history { Conditions, History, count_at }
import ./key_moves { Swap }
import ./setting { Layout, Setting }
import ./speeds { Advice, TrackRecord }
import ./tally { Ratio, Tally }

pub type Summary = settings | time_into_session | mistakes | speeds | keys | progress
pub Summary is Json

// `past` is what the reader may see. `recorded` has all of her results, even those that no batch
// has taken in, so it's only for ruling out a faster setting.
pub fn Summary.of(self, past: History, recorded: History) -> Response {
  // The reply is the summary that was asked for, since she may have shared only that one.
  claim match self {
    :settings => last http.json_of<Settings> returned reply and identical(reply, result)
    :time_into_session => last http.json_of<Stages> returned reply and identical(reply, result)
    :mistakes => last http.json_of<Mistakes> returned reply and identical(reply, result)
    :speeds => last http.json_of<Speeds> returned reply and identical(reply, result)
    :keys => last http.json_of<KeyMoves> returned reply and identical(reply, result)
    :progress => last http.json_of<Progress> returned reply and identical(reply, result)
  }

  // The figures that are sent are those of the results that the reader may see.
  claim before http.json_of<Settings>(_, sent) { sent.are_from(past) }
  claim before http.json_of<Stages>(_, sent) { sent.are_from(past) }
  claim before http.json_of<Mistakes>(_, sent) { sent.are_from(past) }
  claim before http.json_of<Progress>(_, sent) { sent.is_from(past) }
  claim before http.json_of<Speeds>(_, sent) {
    self == :speeds and sent.are_supported(past, recorded)
  }

  match self {
    :settings => http.json_of(200, by_setting(past))
    :time_into_session => http.json_of(200, by_stage(past))
    :mistakes => http.json_of(200, mistakes_by_setting(past))
    :speeds => http.json_of(200, suggest_speeds(past, recorded))
    :keys => http.json_of(200, suggest_keys(past))
    :progress => http.json_of(200, by_week(past))
  }
}

// A ratio is null if there's nothing to divide by.
data Output {
  useful_selections: Int,
  typing_ms: Int,
  useful_per_minute: Ratio?,
  useful_per_lit_minute: Ratio?,
  presses_per_useful: Ratio?,
  has_enough_results: Bool,
}

Output is Json { writes_null = true }

fn output_of(tally: Tally) -> Output {
  claim result.shows(tally.useful_selections, tally.typing_ms, tally.lit_ms)

  Output {
    useful_selections: tally.useful_selections,
    typing_ms: tally.typing_ms,
    useful_per_minute: tally.useful_per_minute(),
    useful_per_lit_minute: tally.useful_per_lit_minute(),
    presses_per_useful: tally.presses_per_useful(),
    has_enough_results: tally.is_enough(),
  }
}

// Only useful selections, and typing time or lit time, go into the rates that she's shown.
spec fn Output.shows(self, useful: Int, typing_ms: Int, lit_ms: Int) -> Bool {
  @useful_selections == useful
    and @typing_ms == typing_ms
    and is_per_minute(@useful_per_minute, useful, typing_ms)
    and is_per_minute(@useful_per_lit_minute, useful, lit_ms)
}

spec fn is_per_minute(shown: Ratio?, useful: Int, ms: Int) -> Bool {
  rate = shown else return ms == 0
  ms > 0 and 2 * (rate.units * ms - 100 * 60_000 * useful).abs() <= ms
}

data SettingRow { setting: Setting, output: Output, recent: Output? }
SettingRow is Json { writes_null = true }
data Settings is Json { settings: List<SettingRow> }

spec fn Settings.are_from(self, past: History) -> Bool {
  (every row in @settings {
    row.output.shows(
      count_at(past.results, row.setting, :useful_selections),
      count_at(past.results, row.setting, :typing_ms),
      count_at(past.results, row.setting, :lit_ms),
    )
  })
    and (every row in @settings {
      if row.recent is some(recent) {
        past.has_recent_at(row.setting, past.results.size)
          and recent.shows(
            past.recent_at(row.setting, :useful_selections, past.results.size),
            past.recent_at(row.setting, :typing_ms, past.results.size),
            past.recent_at(row.setting, :lit_ms, past.results.size),
          )
      } else {
        not past.has_recent_at(row.setting, past.results.size)
      }
    })
    and every (conditions, _) in past.results {
      @settings.any(row => row.setting == conditions.setting)
    }
}

// The most productive comes first, but a brief lucky run doesn't beat a setting that's well tried.
fn by_setting(past: History) -> Settings {
  claim result.are_from(past)

  recent = past.recent_by_setting()
  var rows = past.by_setting().map((setting, tally) => SettingRow {
    setting,
    output: output_of(tally),
    recent: recent.get(setting).map(output_of),
  })

  rows.sort_by(
    row => (not row.output.has_enough_results, -(row.output.useful_per_minute?.units else 0))
  )
  Settings { settings: rows }
}

data StageRow {
  setting: Setting,
  from_minute: Int,
  to_minute: Int?,
  output: Output,
  recent: Output?,
}

StageRow is Json { writes_null = true }
data Stages is Json { stages: List<StageRow> }

spec fn Stages.are_from(self, past: History) -> Bool {
  @stages.size == past.results.size and every at, (conditions, results) in past.results {
    row = @stages[at]
    row.setting == conditions.setting
      and row.from_minute == conditions.from_minute
      and row.output.shows(
        results.tally.useful_selections, results.tally.typing_ms, results.tally.lit_ms,
      )
      and if past.recent.get(conditions) is some(tally) {
        row.recent is some(recent)
          and recent.shows(tally.useful_selections, tally.typing_ms, tally.lit_ms)
      } else {
        row.recent is none
      }
  }
}

fn by_stage(past: History) -> Stages {
  claim result.are_from(past)

  stages = past.results.map(((conditions, results)) => StageRow {
    setting: conditions.setting,
    from_minute: conditions.from_minute,
    to_minute: history.stage_end(conditions.from_minute),
    output: output_of(results.tally),
    recent: past.recent.get(conditions).map(output_of),
  })

  Stages { stages }
}

data MistakeRow is Json {
  setting: Setting,
  selections: Int,
  undone: Int,
  late_presses: Int,
  double_presses: Int,
  missed_rounds: Int,
}

data Mistakes is Json { mistakes: List<MistakeRow> }

spec fn Mistakes.are_from(self, past: History) -> Bool {
  (every row in @mistakes {
    row.selections == count_at(past.results, row.setting, :selections)
      and row.selections - row.undone == count_at(past.results, row.setting, :useful_selections)
      and row.late_presses == count_at(past.results, row.setting, :late_presses)
      and row.double_presses == count_at(past.results, row.setting, :double_presses)
      and row.missed_rounds == count_at(past.results, row.setting, :missed_rounds)
  })
    and every (conditions, _) in past.results {
      @mistakes.any(row => row.setting == conditions.setting)
    }
}

fn mistakes_by_setting(past: History) -> Mistakes {
  claim result.are_from(past)

  mistakes = past.by_setting().map((setting, tally) => MistakeRow {
    setting,
    selections: tally.selections,
    undone: tally.selections - tally.useful_selections,
    late_presses: tally.late_presses,
    double_presses: tally.double_presses,
    missed_rounds: tally.missed_rounds,
  })

  Mistakes { mistakes }
}

pub data Suggestion { from_minute: Int, to_minute: Int?, advice: Text, change_to: Setting? }
Suggestion is Json { writes_null = true }
pub data Speeds { current: Setting?, suggestions: List<Suggestion> }
Speeds is Json { writes_null = true }

fn tracks_in(past: History, from_minute: Int) -> List<TrackRecord> {
  claim every track in result {
    past.results.any(
      row => row.0.setting == track.setting
        and row.0.from_minute == from_minute
        and row.1.tally == track.all
        and (past.recent.get(row.0) else Tally {}) == track.recent
        and (past.not_set_aside.get(row.0) else Tally {}) == track.not_set_aside
    )
  }

  claim every (conditions, results) in past.results {
    conditions.from_minute != from_minute
      or result.any(
        track => track.setting == conditions.setting
          and track.all == results.tally
          and track.recent == (past.recent.get(conditions) else Tally {})
          and track.not_set_aside == (past.not_set_aside.get(conditions) else Tally {})
      )
  }

  claim if history.is_in_order(past.results) { speeds.are_distinct(result) }

  rows = past.results.filter(((conditions, _)) => conditions.from_minute == from_minute)
  prove if history.is_in_order(past.results) { history.is_in_order(rows) }
  rows.map(((conditions, results)) => TrackRecord {
    setting: conditions.setting,
    recent: past.recent.get(conditions) else Tally {},
    all: results.tally,
    not_set_aside: past.not_set_aside.get(conditions) else Tally {},
  })
}

// Whether the reader's recent results in this stage, and all of them, each show that `setting`
// gives more text than `current` for her typing time, and no less for its lit time.
spec fn looks_better(past: History, from_minute: Int, setting: Setting, current: Setting) -> Bool {
  any new in past.results, usual in past.results {
    new.0 == Conditions { setting, from_minute }
      and usual.0 == Conditions { setting: current, from_minute }
      and speeds.is_proven_gain(new.1.tally, usual.1.tally)
      and not speeds.is_worse_while_lit(new.1.tally, usual.1.tally)
      and past.recent.get(new.0) is some(recent_new)
      and past.recent.get(usual.0) is some(recent_usual)
      and speeds.is_proven_gain(recent_new, recent_usual)
      and not speeds.is_worse_while_lit(recent_new, recent_usual)
  }
}

// Whether her recent results in this stage, all of them, and all that aren't set aside each show
// that `setting` gives more text than `current` for her typing time, and no less for its lit time.
pub spec fn does_better(
  past: History,
  from_minute: Int,
  setting: Setting,
  current: Setting,
) -> Bool {
  any new in past.results, usual in past.results {
    new.0 == Conditions { setting, from_minute }
      and usual.0 == Conditions { setting: current, from_minute }
      and speeds.is_proven_gain(new.1.tally, usual.1.tally)
      and not speeds.is_worse_while_lit(new.1.tally, usual.1.tally)
      and past.recent.get(new.0) is some(recent_new)
      and past.recent.get(usual.0) is some(recent_usual)
      and speeds.is_proven_gain(recent_new, recent_usual)
      and not speeds.is_worse_while_lit(recent_new, recent_usual)
      and past.not_set_aside.get(new.0) is some(new_not_aside)
      and past.not_set_aside.get(usual.0) is some(usual_not_aside)
      and speeds.is_proven_gain(new_not_aside, usual_not_aside)
      and not speeds.is_worse_while_lit(new_not_aside, usual_not_aside)
  }
}

fn suggest_speeds(past: History, recorded: History) -> Speeds {
  claim result.are_supported(past, recorded)

  current = past.current else return Speeds { current: none, suggestions: [] }
  suggestions = history.stage_starts.filter_map(
    from_minute => suggest_for(from_minute, current, past, recorded)
  )
  Speeds { current, suggestions }
}

pub spec fn Speeds.are_supported(self, past: History, recorded: History) -> Bool {
  @current == past.current and every suggestion in @suggestions {
    past.current is some(current) and is_supported(suggestion, current, past, recorded)
  }
}

spec fn is_supported(
  suggestion: Suggestion,
  current: Setting,
  past: History,
  recorded: History,
) -> Bool {
  if suggestion.change_to is some(setting) and setting.step_ms < current.step_ms {
    looks_better(past, suggestion.from_minute, setting, current)
      and does_better(recorded, suggestion.from_minute, setting, current)
  } else {
    true
  }
}

// Returns none for a stage that the reader sees no results for.
fn suggest_for(
  from_minute: Int,
  current: Setting,
  past: History,
  recorded: History,
) -> Suggestion? {
  claim if result is some(suggestion) {
    suggestion.from_minute == from_minute and is_supported(suggestion, current, past, recorded)
  }

  shown = tracks_in(past, from_minute)
  if shown.is_empty() { return none }

  advice = speeds.suggest(current, shown, tracks_in(recorded, from_minute))
  Suggestion {
    from_minute,
    to_minute: history.stage_end(from_minute),
    advice: advice_name(advice),
    change_to: advice.new_setting(),
  }
}

table advice_name(advice: Advice) -> Str {
  :more_text(_)       => "more_text"
  :easier(_)          => "easier"
  :try_slower(_)      => "try_slower"
  :keep               => "keep"
  :not_enough_results => "not_enough_results"
}

data KeyMoves { layout: Layout?, has_enough_results: Bool = false, swaps: List<Swap> = [] }
KeyMoves is Json { writes_null = true }

fn suggest_keys(past: History) -> KeyMoves {
  layout = past.current?.layout else return KeyMoves { layout: none }
  swaps = key_moves.suggest(layout, past.key_uses(layout)) else return KeyMoves { layout }
  KeyMoves { layout, has_enough_results: true, swaps }
}

const most_week_rows = 1_000

data WeekRow is Json { week: Date, setting: Setting, output: Output }
data Progress is Json { weeks: List<WeekRow> }

// Whether it adds up the entries of its week and setting, and there are some.
spec fn WeekRow.is_from(self, past: History) -> Bool {
  past.dated.any(entry => entries.is_in(entry, @week, @setting))
    and @output.shows(
      entries.count_in(past.dated, @week, @setting, :useful_selections),
      entries.count_in(past.dated, @week, @setting, :typing_ms),
      entries.count_in(past.dated, @week, @setting, :lit_ms),
    )
}

// An entry is left out only if there are 1,000 rows.
spec fn Progress.is_from(self, past: History) -> Bool {
  @weeks.size <= 1_000
    and @weeks.all(row => row.is_from(past))
    and (@weeks.size == 1_000 or every entry in past.dated {
      @weeks.any(row => entries.is_in(entry, row.week, row.setting))
    })
}

fn by_week(past: History) -> Progress {
  claim result.is_from(past)

  totals = entries.by_week(past.dated)
  var weeks =
    totals.map(((week, setting), tally) => WeekRow { week, setting, output: output_of(tally) })
  prove every (week, setting), tally in totals {
    tally.useful_selections == entries.count_in(past.dated, week, setting, :useful_selections)
      and tally.typing_ms == entries.count_in(past.dated, week, setting, :typing_ms)
      and tally.lit_ms == entries.count_in(past.dated, week, setting, :lit_ms)
  }

  prove every row in weeks { row.is_from(past) }
  weeks.sort_with((a, b) => a.week > b.week or (a.week == b.week and a.setting < b.setting))
  weeks.truncate(most_week_rows)
  Progress { weeks }
}
