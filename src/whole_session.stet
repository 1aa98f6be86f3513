// Proofs that go all the way from a session's events to its totals.
part of study

// Its typing time, its lit time and its rests are what the events say.
pub proof fn totals_follow_events(session: Recording) {
  claim if session.actions() returns actions and examine(actions) returns findings {
    findings.total.typing_ms == timeline.typing_ms_before(session, session.events.size)
      and findings.total.lit_ms == timeline.lit_ms_before(session.events, session.events.size)
      and findings.total.rests == timeline.rests_before(session, session.events.size)
  }

  if session.actions() returns actions { sums_follow_events(session, actions, session.events.size) }
}

proof fn sums_follow_events(session: Recording, actions: [Action], end: Int) {
  require 0 <= end <= session.events.size and recording.are_read_from(actions, session, end)
  decreases end

  claim actions.sum(action => typing_time.counted_ms(action))
    == timeline.typing_ms_before(session, end)
  claim actions.sum(action => typing_time.counted_lit_ms(action))
    == timeline.lit_ms_before(session.events, end)
  claim actions.count(action => typing_time.is_rest(action)) == timeline.rests_before(session, end)

  if end == 0 { return }
  if session.events[end - 1] is :press(_) | :undo(_) {
    sums_follow_events(session, actions[..actions.size - 1], end - 1)
  } else {
    sums_follow_events(session, actions, end - 1)
  }
}

// Take any stretch in which she chose nothing and undid nothing, whatever else was sent in it.
// However long it was, no more than the longest wait's worth of it is typing time.
pub proof fn time_away_is_not_typing(session: Recording, from: Size, to: Size, longest_ms: Int) {
  spec events = session.events

  require from <= to < events.size
  require every at in from + 1..to { not timeline.ends_wait(events, at) }
  require every at in to..events.size {
    timeline.longest_wait_ms(timeline.setting_before(session, at)) <= longest_ms
  }

  spec away_ms = timeline.time_of(events[to]) - timeline.time_of(events[from])
  spec session_ms = timeline.time_of(events[events.size - 1])
  claim if session.actions() returns actions and examine(actions) returns findings {
    findings.total.typing_ms <= session_ms - away_ms + longest_ms
  }

  totals_follow_events(session)
  if session.actions() returns _ { time_away_so_far(session, from, to, longest_ms, events.size) }
}

proof fn time_away_so_far(session: Recording, from: Size, to: Size, longest_ms: Int, end: Int) {
  spec events = session.events

  require from <= to < events.size and 0 < end <= events.size
  require every at in 0..events.size { timeline.is_possible(session, at) }
  require every at in from + 1..to { not timeline.ends_wait(events, at) }
  require every at in to..events.size {
    timeline.longest_wait_ms(timeline.setting_before(session, at)) <= longest_ms
  }

  decreases end

  spec typed_ms = timeline.typing_ms_before(session, end)
  spec start_ms = timeline.wait_start(events, end)
  spec away_ms = timeline.time_of(events[to]) - timeline.time_of(events[from])
  claim typed_ms <= start_ms <= timeline.time_of(events[end - 1])
  claim end <= from
    or typed_ms <= timeline.time_of(events[from])
    or typed_ms <= start_ms - away_ms + longest_ms

  if end > 1 { time_away_so_far(session, from, to, longest_ms, end - 1) }
}
