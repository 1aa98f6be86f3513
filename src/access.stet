// Who may read what. Handlers look inside rows only through these functions.
import server/http
import server/private_rows { Private, Reader }
import server/saved_state { Tx }
import ./gather { entries_that_count }
import ./state { State }
import ./stored_history { is_batched, is_dated, is_dated_by_batches, is_recorded, is_safe_advice }
import ./summaries { Speeds, Summary }

// The right to read one typist's records. Outside this module, it's always the caller's own.
pub check Viewer { reader: Reader }

pub fn viewer_for(caller: http.SignedIn<Text>) -> Viewer {
  claim result.reader.owner == caller.id

  Viewer { reader: private_rows.read_as(caller.id) }
}

// Who a change is for, which a handler can't set.
pub fn writer_for(tx: Tx) -> Viewer {
  claim result.reader.owner == tx.user_id

  Viewer { reader: private_rows.read_as(tx.user_id) }
}

pub fn Viewer.owner(self) -> Str { @reader.owner }

// Returns none for someone else's row.
pub fn Viewer.own<T>(self, stored: Private<T>) -> read T? { stored.read(@reader) }

// Rows are found under their owner's id, so being given someone else's is a bug.
pub fn Viewer.read<T: Copy>(self, stored: Private<T>) -> T {
  claim stored.owner == @reader.owner

  stored.read(@reader) else panic("the row belongs to someone else")
}

// One of the caller's own summaries.
pub fn own_summary(state: State, caller: http.SignedIn<Text>, summary: Summary) -> http.Response {
  // It's made from all of her results.
  claim before Summary.of(asked, past, recorded) {
    asked == summary
      and is_recorded(past, state, caller.id)
      and is_recorded(recorded, state, caller.id)
  }

  claim before Summary.of(_, past, recorded) {
    identical(past, recorded) and is_dated(past, summary, state, caller.id, entries_that_count)
  }

  claim last Summary.of returned reply and identical(reply, result)
  claim before http.json_of<Speeds>(_, advice) { is_safe_advice(advice, state, caller.id) }

  past = gather.for_typist(viewer_for(caller), state, summary)
  summary.of(past, recorded: past)
}

// The only way to another member's records. It returns the finished reply, so that a handler has
// nothing more to show, or none if she hasn't shared this summary with the caller.
pub fn shared_summary(
  state: State,
  caller: http.SignedIn<Text>,
  typist: Str,
  summary: Summary,
) -> http.Response? {
  claim (result is not none)
    == (state.grants.row((typist, caller.id)) is some(chosen) and chosen.summaries.has(summary))

  // It's made from her batches, and all of her results are there to rule out a faster setting.
  claim before Summary.of(asked, past, recorded) {
    asked == summary and is_batched(past, state, typist) and is_recorded(recorded, state, typist)
  }

  claim before Summary.of(_, past, recorded) {
    is_dated_by_batches(past, summary, state, typist)
      and (summary != :speeds or is_dated(recorded, summary, state, typist, entries_that_count))
  }

  claim if result is some(sent) { last Summary.of returned reply and identical(reply, sent) }
  claim before http.json_of<Speeds>(_, advice) { is_safe_advice(advice, state, typist) }

  grant = try state.grants.get((typist, caller.id))
  if not grant.summaries.has(summary) { return none }
  viewer = Viewer { reader: private_rows.read_as(typist) }
  (batched, hers) = gather.for_helper(viewer, state, summary)
  proof stored_history.supported_advice_is_safe(batched, hers, state, typist)
  summary.of(batched, recorded: hers)
}
