// Which setting to suggest. Settings are compared within one stage of a session, so that one she
// only tried while she was fresh can't beat one that she used while she was tired.
import ./setting { Setting, slowest_step_ms }
import ./tally { Tally }

// One setting's results in a stage, added up in each way that advice looks at them. If none are
// recent, that tally is empty. Only her own results have `not_set_aside`, and a helper's leave it
// empty.
pub data TrackRecord { setting: Setting, recent: Tally, all: Tally, not_set_aside: Tally }

// Just one of those tallies, to compare with another setting's.
data Sample { setting: Setting, tally: Tally }

fn TrackRecord.recently(self) -> Sample { Sample { setting: @setting, tally: @recent } }

fn TrackRecord.in_all(self) -> Sample { Sample { setting: @setting, tally: @all } }

fn TrackRecord.without_set_aside(self) -> Sample {
  Sample { setting: @setting, tally: @not_set_aside }
}

pub type Advice =
  | more_text(Setting)
  | easier(Setting)
  | try_slower(Setting)  // This is the only kind that she may never have tried.
  | keep
  | not_enough_results

pub fn Advice.new_setting(self) -> Setting? {
  match self {
    :more_text(setting) | :easier(setting) | :try_slower(setting) => setting
    :keep | :not_enough_results => none
  }
}

// The advice for one stage, which goes by the recent results in `shown`. That has what the reader
// may see, which for a helper is the batches, and `recorded` has her own results.
pub fn suggest(current: Setting, shown: [TrackRecord], recorded: [TrackRecord]) -> Advice {
  // Whoever is reading, a faster setting has to have done better in both.
  claim if result.new_setting() is some(setting) and setting.step_ms < current.step_ms {
    shows_gain(shown, setting, current) and supports(recorded, setting, current)
  }

  // If a setting has done better in both, the reader hears of a better one.
  claim if are_distinct(shown) and are_distinct(recorded) and any track in shown {
    shows_gain(shown, track.setting, current) and supports(recorded, track.setting, current)
  } {
    result is :more_text(_) | :easier(_)
  }

  // Whether each faster setting passes is all that older results, or `recorded`, have to do with
  // the advice.
  claim if are_distinct(shown) and are_distinct(recorded) {
    result == advise(
      track_at(shown, current).recently(),
      offers(current, shown, recorded).map(track => track.recently()),
    )
  }

  (usual, by_recorded) = (track_at(shown, current), confirmed(current, recorded))
  offered = shown.filter(track => {
    track.setting.step_ms >= current.step_ms
      or (beats(track, usual) and by_recorded.has(track.setting))
  })

  prove every track in shown {
    if are_distinct(shown) and track.setting.step_ms < current.step_ms {
      beats(track, usual) == shows_gain(shown, track.setting, current)
    }
  }

  prove if are_distinct(shown) and are_distinct(recorded) {
    identical(offered, offers(current, shown, recorded))
  }

  advise(usual.recently(), offered.map(track => track.recently()))
}

// The settings that are better than `current` recently, in all, and in all that isn't set aside.
fn confirmed(current: Setting, tracks: [TrackRecord]) -> Set<Setting> {
  claim every setting: Setting {
    if setting.step_ms < current.step_ms and result.has(setting) {
      supports(tracks, setting, current)
    }
  }

  claim every setting: Setting {
    if are_distinct(tracks) and supports(tracks, setting, current) { result.has(setting) }
  }

  usual = track_at(tracks, current)
  if not usual.not_set_aside.is_enough() { return Set() }
  better = tracks.filter(
    track => beats(track, usual) and is_better(track.without_set_aside(), usual.without_set_aside())
  )
  Set.of(better.map(track => track.setting))
}

// Whether it's better both recently and in all.
fn beats(track: TrackRecord, usual: TrackRecord) -> Bool {
  usual.recent.is_enough()
    and usual.all.is_enough()
    and is_better(track.recently(), usual.recently())
    and is_better(track.in_all(), usual.in_all())
}

// Two sets of results that pass and fail the same faster settings lead to the same advice.
pub proof fn only_verdicts_matter(
  current: Setting,
  shown: [TrackRecord],
  one: [TrackRecord],
  other: [TrackRecord],
) {
  require are_distinct(shown) and are_distinct(one) and are_distinct(other)
  require every track in shown {
    track.setting.step_ms >= current.step_ms
      or supports(one, track.setting, current) == supports(other, track.setting, current)
  }

  claim if suggest(current, shown, one) returns first
      and suggest(current, shown, other) returns second {
    first == second
  }
}

fn track_at(tracks: [TrackRecord], setting: Setting) -> TrackRecord {
  tracks.first_where(track => track.setting == setting)
    else TrackRecord { setting, recent: Tally {}, all: Tally {}, not_set_aside: Tally {} }
}

pub spec fn are_distinct(tracks: [TrackRecord]) -> Bool {
  tracks.all_distinct(track => track.setting)
}

spec fn offers(current: Setting, shown: [TrackRecord], recorded: [TrackRecord]) -> [TrackRecord] {
  shown.filter(
    track => track.setting.step_ms >= current.step_ms
      or (shows_gain(shown, track.setting, current) and supports(recorded, track.setting, current))
  )
}

// What the reader's results have to show, recently and in all.
spec fn shows_gain(tracks: [TrackRecord], setting: Setting, current: Setting) -> Bool {
  any new in tracks, usual in tracks {
    new.setting == setting
      and usual.setting == current
      and is_proven_gain(new.recent, usual.recent)
      and is_proven_gain(new.all, usual.all)
      and (setting.step_ms >= current.step_ms
        or not (is_worse_while_lit(new.recent, usual.recent)
          or is_worse_while_lit(new.all, usual.all)))
  }
}

// What her own have to show, which is the same without the sessions that are set aside too.
pub spec fn supports(tracks: [TrackRecord], setting: Setting, current: Setting) -> Bool {
  any new in tracks, usual in tracks {
    new.setting == setting
      and usual.setting == current
      and is_proven_gain(new.recent, usual.recent)
      and is_proven_gain(new.all, usual.all)
      and is_proven_gain(new.not_set_aside, usual.not_set_aside)
      and (setting.step_ms >= current.step_ms
        or not (is_worse_while_lit(new.recent, usual.recent)
          or is_worse_while_lit(new.all, usual.all)
          or is_worse_while_lit(new.not_set_aside, usual.not_set_aside)))
  }
}

// `samples` has her results on each setting that she has tried.
fn advise(current: Sample, samples: [Sample]) -> Advice {
  // She's never sent faster unless she has really tried that setting, and got more text from it.
  claim if result.new_setting() is some(setting) and setting.step_ms < current.setting.step_ms {
    any sample in samples {
      sample.setting == setting
        and is_proven_gain(sample.tally, current.tally)
        and not is_worse_while_lit(sample.tally, current.tally)
    }
  }

  // If a well-tried setting is better, she hears of one.
  claim if current.tally.is_enough() and samples.any(sample => is_better(sample, current)) {
    result is :more_text(_) | :easier(_)
  }

  // If she works hard for almost no text, she's left as she is only if she can go no slower, or has
  // well tried both this speed and a slower one.
  claim if gives_almost_no_text(current.tally) and result.new_setting() is none {
    current.setting.step_ms == 10_000
      or (result is :keep
        and current.tally.is_enough()
        and samples.any(sample => is_tried_slower(sample, current.setting)))
  }

  if current.tally.is_enough() {
    better = samples.filter(sample => is_better(sample, current))
    if better.max_by(sample => sample.tally.useful_per_minute()?.units else 0) is some(best) {
      if gives_more_text(best.tally, current.tally) { return :more_text(best.setting) }
      return :easier(best.setting)
    }

    if samples.any(sample => is_tried_slower(sample, current.setting)) { return :keep }
  }

  if is_struggling(current.tally) and current.setting.step_ms < slowest_step_ms {
    step_ms = min(current.setting.step_ms * 5 / 4, slowest_step_ms)
    return :try_slower(Setting { ..current.setting, step_ms })
  }

  if current.tally.is_enough() { :keep } else { :not_enough_results }
}

spec fn gives_almost_no_text(tally: Tally) -> Bool {
  tally.typing_ms >= 3 * 60_000
    and tally.presses >= 40
    and (tally.useful_selections == 0 or tally.presses / tally.useful_selections >= 6)
}

pub spec fn is_proven_gain(new: Tally, usual: Tally) -> Bool {
  new.selections >= 100
    and new.typing_ms >= 180_000
    and usual.selections >= 100
    and usual.typing_ms >= 180_000
    and new.useful_selections > 0
    and 100 * new.useful_selections * usual.typing_ms
      >= 105 * usual.useful_selections * new.typing_ms
    and 100 * new.presses * usual.useful_selections <= 110 * usual.presses * new.useful_selections
    and 10 * (new.missed_rounds + new.rests) * usual.selections
      <= 10 * (usual.missed_rounds + usual.rests) * new.selections
        + usual.selections * new.selections
}

// Whether it gave fewer useful selections for each minute of lit time.
pub spec fn is_worse_while_lit(new: Tally, usual: Tally) -> Bool {
  new.useful_selections * usual.lit_ms < usual.useful_selections * new.lit_ms
}

fn is_better(sample: Sample, current: Sample) -> Bool {
  claim if current.tally.is_enough() and sample.setting.step_ms < current.setting.step_ms {
    result
      == (is_proven_gain(sample.tally, current.tally)
        and not is_worse_while_lit(sample.tally, current.tally))
  }

  sample.tally.is_enough()
    and sample.tally.useful_selections > 0
    and (gives_more_text(sample.tally, current.tally) or is_easier(sample, current))
    and (sample.setting.step_ms >= current.setting.step_ms
      or has_lit_rate(sample.tally, current.tally))
}

fn gives_more_text(new: Tally, usual: Tally) -> Bool {
  has_rate(new, usual, percent: 105)
    and has_effort(new, usual, percent: 110)
    and has_few_more_stalls(new, usual)
}

// A little text is worth giving up for far fewer presses, and speed that gains nothing isn't worth
// keeping.
fn is_easier(sample: Sample, current: Sample) -> Bool {
  (new, usual) = (sample.tally, current.tally)
  if sample.setting.step_ms < current.setting.step_ms { return false }
  if has_rate(new, usual, percent: 90) and has_effort(new, usual, percent: 90) { return true }
  sample.setting.step_ms > current.setting.step_ms
    and has_rate(new, usual, percent: 100)
    and has_effort(new, usual, percent: 110)
}

// Whether useful selections a minute are at least this share of the usual.
fn has_rate(new: Tally, usual: Tally, percent: u8) -> Bool {
  100 * i128(new.useful_selections) * usual.typing_ms
    >= i128(percent) * usual.useful_selections * new.typing_ms
}

// Whether useful selections for each minute of lit time are at least the usual. A long chase is
// taken for a rest, so it's missing from typing time, but not from lit time.
fn has_lit_rate(new: Tally, usual: Tally) -> Bool {
  i128(new.useful_selections) * usual.lit_ms >= i128(usual.useful_selections) * new.lit_ms
}

// Whether presses for each useful selection are at most this share of the usual.
fn has_effort(new: Tally, usual: Tally, percent: u8) -> Bool {
  100 * i128(new.presses) * usual.useful_selections
    <= i128(percent) * usual.presses * new.useful_selections
}

// At most one more in ten selections. Rests count here, because a long struggle to catch the
// highlight looks like one, and so is missing from her typing time.
fn has_few_more_stalls(new: Tally, usual: Tally) -> Bool {
  10 * i128(new.missed_rounds + new.rests) * usual.selections
    <= (10 * i128(usual.missed_rounds + usual.rests) + usual.selections) * new.selections
}

fn is_tried_slower(sample: Sample, setting: Setting) -> Bool {
  sample.tally.is_enough()
    and sample.setting.layout == setting.layout
    and sample.setting.step_ms > setting.step_ms
}

// Slowing down is safe, so it takes less evidence. It's no cure for double presses, but it's worth
// a try if she gets almost no text, whatever the cause.
fn is_struggling(tally: Tally) -> Bool {
  is_often_late =
    tally.selections >= 20 and 5 * (tally.late_presses + tally.missed_rounds) >= tally.selections
  keeps_little = tally.typing_ms >= 180_000
    and tally.presses >= 40
    and tally.presses >= 6 * tally.useful_selections
  is_often_late or keeps_little
}
