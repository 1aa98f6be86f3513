// A typist's results over all of her sessions, which every summary is made from.
import ./entries { Entry }
import ./key_uses { KeyUses }
import ./setting { Layout, Setting }
import ./tally { Measure, Tally }

// Sessions are cut into stages that begin at these minutes. Rests count toward them.
pub const stage_starts = [0, 10, 20, 30, 60]

// Results are totaled for each setting in each stage.
pub data Conditions { setting: Setting, from_minute: Int }
pub Conditions is Ordered

pub fn conditions_at(setting: Setting, at_ms: Int) -> Conditions {
  require at_ms >= 0

  claim result.setting == setting and result.from_minute == stage_at(at_ms)

  from_minute = stage_starts.last_where(minute => minute * 60_000 <= at_ms)
    else panic("the first stage starts at 0")
  Conditions { setting, from_minute }
}

pub spec fn stage_at(at_ms: Int) -> Int {
  minute = at_ms / 60_000
  if minute >= 60 { 60 } else { min(minute / 10 * 10, 30) }
}

// Returns none for the last stage, which has no end.
pub fn stage_end(from_minute: Int) -> Int? {
  stage_starts.first_where(minute => minute > from_minute)
}

pub data Results {
  tally: Tally = Tally {},
  key_uses: KeyUses = KeyUses {},  // Selections that she kept, and uses of the undo key.
}

pub fn Results.add(edit self, other: Results) {
  @tally = @tally.plus(other.tally)
  @key_uses.add_all(other.key_uses)
}

pub data History {
  current: Setting?,  // The setting that her latest session ended on.
  results: List<(Conditions, Results)>,
  dated: List<Entry>,  // The reader's entries, newest first, if the summary uses them.
  recent: Map<Conditions, Tally>,

  // Her results less those of the sessions that are set aside. Only advice needs them, so this is
  // empty in any other history, and no faster setting can pass on it then.
  not_set_aside: Map<Conditions, Tally>,
}

pub fn History.new(
  take current: Setting?,
  take results: List<(Conditions, Results)>,
  take dated: List<Entry>,
  take not_set_aside: Map<Conditions, Tally> = Map(),
) -> History {
  claim result.current == current and identical(result.results, results)
  claim is_permutation(result.dated, old dated) and result.has_recent()
  claim identical(result.not_set_aside, not_set_aside)

  dated.sort_by_int(entry => -entry.date.micros())
  History { current, results, recent: entries.recent(dated), dated, not_set_aside }
}

pub fn less_set_aside(rows: [(Conditions, Results)], aside: [Entry]) -> Map<Conditions, Tally> {
  claim are_less_set_aside(result, rows, aside)

  totals = entries.by_conditions(aside)
  Map.of(rows, ((conditions, results)) => {
    (conditions, results.tally.minus(totals.get(conditions) else Tally {}))
  })
}

// Whether each tally is that of its row, less the entries in `aside`.
pub spec fn are_less_set_aside(
  not_set_aside: Map<Conditions, Tally>,
  rows: [(Conditions, Results)],
  aside: [Entry],
) -> Bool {
  every conditions, tally in not_set_aside {
    any row in rows {
      row.0 == conditions and every measure: Measure {
        tally.of(measure) + entries.count_under(aside, conditions, measure)
          == row.1.tally.of(measure)
      }
    }
  }
}

// Whether `recent` is what the entries give, when they're taken newest first.
pub spec fn History.has_recent(self) -> Bool {
  opaque
  entries.are_recent(@recent, @dated) and every later in 0..@dated.size {
    every earlier in 0..later { @dated[earlier].date >= @dated[later].date }
  }
}

// Whether each setting and stage comes once, and in an order that says nothing about its results.
pub spec fn is_in_order<T: Exact>(rows: [(Conditions, T)]) -> Bool {
  every later in 0..rows.size {
    every earlier in 0..later { rows[earlier].0 < rows[later].0 }
  }
}

// One count for a setting, over all of its stages.
pub spec fn count_at(rows: [(Conditions, Results)], setting: Setting, measure: Measure) -> Int {
  rows.sum(row => if row.0.setting == setting { row.1.tally.of(measure) } else { 0 })
}

pub fn History.by_setting(self) -> Map<Setting, Tally> {
  claim every (conditions, _) in @results { result.has(conditions.setting) }
  claim every setting: Setting, measure: Measure {
    (result.get(setting)?.of(measure) else 0) == count_at(@results, setting, measure)
  }

  var totals = Map<Setting, Tally>()
  for at, (conditions, results) in @results {
    invariant every setting: Setting, measure: Measure {
      (totals.get(setting)?.of(measure) else 0) == count_at(@results[..at], setting, measure)
    }

    edit total = totals.get_or_insert(conditions.setting, Tally {})
    total = total.plus(results.tally)
  }

  totals
}

// Leaves out the settings that have no recent results in any stage.
pub fn History.recent_by_setting(self) -> Map<Setting, Tally> {
  claim every setting: Setting, measure: Measure {
    result.has(setting) == @has_recent_at(setting, @results.size)
      and (result.get(setting)?.of(measure) else 0) == @recent_at(setting, measure, @results.size)
  }

  var totals = Map<Setting, Tally>()
  for at, (conditions, _) in @results {
    invariant every setting: Setting { totals.has(setting) == @has_recent_at(setting, at) }
    invariant every setting: Setting, measure: Measure {
      (totals.get(setting)?.of(measure) else 0) == @recent_at(setting, measure, at)
    }

    recent = @recent.get(conditions) else continue
    edit total = totals.get_or_insert(conditions.setting, Tally {})
    total = total.plus(recent)
  }

  totals
}

// These two are about a setting's recent results, in the rows before `end`.
pub spec fn History.has_recent_at(self, setting: Setting, end: Int) -> Bool {
  0 <= end <= @results.size
    and @results[..end].any(row => row.0.setting == setting and @recent.has(row.0))
}

pub spec fn History.recent_at(self, setting: Setting, measure: Measure, end: Int) -> Int {
  if not (0 <= end <= @results.size) { return 0 }
  @results[..end].sum(row => if row.0.setting == setting {
    @recent.get(row.0)?.of(measure) else 0
  } else {
    0
  })
}

pub fn History.key_uses(self, layout: Layout) -> KeyUses {
  var uses = KeyUses {}
  for (conditions, results) in @results {
    if conditions.setting.layout == layout { uses.add_all(results.key_uses) }
  }

  uses
}
