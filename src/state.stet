// The stored data, and the rules that it follows. Only totals are stored, and never events.
part adding_up, proofs/adding_up

import server/private_rows { Private }
import server/saved_state { Tx }
import server/store
import ./access { Viewer }
import ./entries { Entry }
import ./history { Conditions, Results }
import ./pool { Batch, Pool }
import ./setting { Setting }
import ./study { Findings }
import ./summaries { Summary }
import ./tally { Measure, Tally }

// Entries are kept in their session's row, since erasing is one change, and would go over its time
// limit if each had a row of its own.
pub data Session {
  last_setting: Setting,
  total: Tally,
  edition: Int = 1,           // Which rules its events were read by (src/editions.stet).
  entries: List<Entry> = [],  // It has none if it was recorded before results were dated.
  batches: List<Entry> = [],  // The helpers' entries that it completed.
  set_aside: Bool = false,    // This is all that can change once it's saved.
}

pub data SessionIndexes {
  entries: store.Index<Text>,    // How many entries each typist has.
  set_aside: store.Index<Text>,  // The sessions that each typist has set aside.
}

pub SessionIndexes is store.Indexes<(Text, Moment), Private<Session>> {
  fn add_keys(edit self, key: (Text, Moment), row: Private<Session>) {
    @entries.add_amount(key.0, row.read_for_index(@entries).entries.size)
    if row.read_for_index(@set_aside).set_aside { @set_aside.add(key.0) }
  }
}

// How many pairs of a setting and a stage one member may have results for.
pub const max_results = 2_000

// What a typist lets one helper read. Its key is her id and then the helper's.
pub data Grant { summaries: List<Summary> }

pub data GrantIndexes { helper: store.Index<Text> }

pub GrantIndexes is store.Indexes<(Text, Text), Grant> {
  fn add_keys(edit self, key: (Text, Text), _grant: Grant) { @helper.add(key.1) }
}

// Each key begins with the typist's id. A session's then has its start.
pub type State {
  pub sessions: store.Table<(Text, Moment), Private<Session>, store.InMemory, SessionIndexes> =
    store.Table(),
  pub results: store.Table<(Text, Conditions), Private<Pool>> = store.Table(),
  pub grants: store.Table<(Text, Text), Grant, store.InMemory, GrantIndexes> = store.Table(),
}

pub State is store.Tables

pub const database = saved_state.Database<State>.new()

// Deletes a removed member's rows. The library calls it as that member.
pub fn State.remove_member(edit self, edit tx: Tx, _member_id: Str) {
  // A new table won't compile until it's listed here.
  State { sessions: _, results: _, grants: _ } = self
  @erase_typing(tx.user_id)
  _ = @grants.remove_range(:under(tx.user_id))
  for key in @grants.all_with_key(it => it.helper, tx.user_id).keys() { @grants.remove(key) }
}

pub State is saved_state.Stored {
  keeps_members = true

  fn rules(before: State, after: State, edit tx: Tx) {
    // A new table won't compile until it's listed here.
    State { sessions, results, grants } = after

    kept_own_sessions = tx.keeps_rule(
      "a member can change only their own sessions",
      changes_only_own_sessions(before, after, tx.user_id),
    )
    proved require kept_own_sessions

    kept_own_results = tx.keeps_rule(
      "a member can change only their own results",
      changes_only_own_results(before, after, tx.user_id),
    )
    proved require kept_own_results

    // Her sessions have been added together, so they can only be erased together. These rules hold
    // for every change but that.
    if not after.has_no_typing(tx.user_id) {
      viewer = access.writer_for(tx)
      kept_sessions = tx.keeps_rule(
        "a session stays until she erases everything",
        sessions_stay(before, after, viewer),
      )
      proved require kept_sessions

      kept_sum = tx.keeps_rule(
        "her results gain just what her new sessions have",
        Measure.all.all(measure => gains_match(before, after, viewer, measure)),
      )
      proved require kept_sum

      kept_entries = tx.keeps_rule(
        "a new session counts once in her entries",
        all_new_sessions(before, after, viewer, (start, session) => session.is_in_entries(start)),
      )
      proved require kept_entries

      kept_batches = tx.keeps_rule(
        "what a helper sees moves only in batches",
        results_move_by_batches(before, after, viewer),
      )
      proved require kept_batches

      kept_whole = tx.keeps_rule(
        "a helper's entries are whole batches",
        all_new_sessions(before, after, viewer, (_, session) => {
          session.batches.all(batch => is_whole_batch(before, after, viewer, batch))
        }),
      )
      proved require kept_whole

      kept_numbers = tx.keeps_rule(
        "an entry has the number of its batch",
        all_new_sessions(
          before,
          after,
          viewer,
          (_, session) => session.is_numbered(before, viewer),
        ),
      )
      proved require kept_numbers
    }

    kept_own_grants = tx.keeps_rule(
      "only a typist can share her summaries",
      changes_only_own_grants(before, after, tx.user_id),
    )
    proved require kept_own_grants

    tx.guard_rule(
      "a member has at most 50,000 sessions",
      sessions.count_under(tx.user_id) <= 50_000,
      message: "You have too many sessions.",
    )

    tx.guard_rule(
      "a member has at most 2,000 rows of results",
      results.count_under(tx.user_id) <= max_results,
      message: "You have tried too many settings.",
    )

    tx.guard_rule(
      "a member has at most 100,000 entries",
      sessions.sum_by(it => it.entries, tx.user_id) <= 100_000,
      message: "You have too many entries.",
    )

    tx.guard_rule(
      "a member has at most 100 helpers",
      grants.count_under(tx.user_id) <= 100,
      message: "You have too many helpers.",
    )

    if not tx.skips_proof {
      proved require if before.adds_up() { after.adds_up() }
    }
  }
}

fn changes_only_own_sessions(before: State, after: State, member: Str) -> Bool {
  after.sessions.all_changes(before.sessions, ((owner, _), _, _) => owner == member)
    and after.sessions.all_new_values(before.sessions, row => row.owner, id => id == member)
}

fn changes_only_own_results(before: State, after: State, member: Str) -> Bool {
  after.results.all_changes(before.results, ((owner, _), _, _) => owner == member)
    and after.results.all_new_values(before.results, row => row.owner, id => id == member)
}

// A helper who leaves takes their grants with them.
fn changes_only_own_grants(before: State, after: State, member: Str) -> Bool {
  after.grants.all_changes(before.grants, ((typist, helper), _, grant) => {
    typist == member or (helper == member and grant is none)
  })
}

fn State.has_no_typing(self, member: Str) -> Bool {
  @sessions.count_under(member) == 0 and @results.count_under(member) == 0
}

// Whether each session that was there before still is, with at most its mark changed.
fn sessions_stay(before: State, after: State, viewer: Viewer) -> Bool {
  after.sessions.all_changes(before.sessions, (_, was, now) => {
    earlier = was else return true
    now is some(later) and is_same_session(viewer, earlier, later)
  })
}

// Whether `holds` is true of each session that the change adds, and its start. A row that was
// already there is left to `sessions_stay`.
fn all_new_sessions(
  before: State,
  after: State,
  viewer: Viewer,
  holds: fn(Moment, Session) -> Bool,
) -> Bool {
  after.sessions.all_changes(before.sessions, ((_, started_at), was, now) => {
    was is not none
      or (now is some(row) and viewer.own(row) is some(session) and holds(started_at, session))
  })
}

fn results_move_by_batches(before: State, after: State, viewer: Viewer) -> Bool {
  after.results.all_changes(before.results, (_, was, now) => {
    now is some(row) and moves_by_batches(viewer, was, row)
  })
}

// Whether the two rows have the same session, set aside or not.
fn is_same_session(viewer: Viewer, was: Private<Session>, now: Private<Session>) -> Bool {
  viewer.own(was) is some(earlier)
    and viewer.own(now) is some(later)
    and later == Session { ..earlier, set_aside: later.set_aside }
}

// Whether its entries are dated by its start, and add up to its totals.
fn Session.is_in_entries(self, started_at: Moment) -> Bool {
  @entries.all(entry => entry.date == started_at)
    and Measure.all.all(
      measure => @entries.sum(entry => entry.tally.of(measure)) == @total.of(measure)
    )
}

// Whether what a helper sees of a row is as it was, or has gained at least 50 useful selections.
fn moves_by_batches(viewer: Viewer, was: Private<Pool>?, now: Private<Pool>) -> Bool {
  shown = viewer.own(now)?.released else return false
  if was is some(row) and viewer.own(row) is some(pool) {
    shown == pool.released
      or shown.tally.useful_selections - pool.released.tally.useful_selections >= 50
  } else {
    shown == Results {} or shown.tally.useful_selections >= 50
  }
}

// Whether a helper's entry has at least 50 useful selections, and is just what their totals gained.
fn is_whole_batch(before: State, after: State, viewer: Viewer, batch: Entry) -> Bool {
  batch.tally.useful_selections >= 50
    and after.released(viewer, batch.conditions)
      == before.released(viewer, batch.conditions).plus(batch.tally)
}

fn State.released(self, viewer: Viewer, conditions: Conditions) -> Tally {
  row = @results.get((viewer.owner(), conditions)) else return Tally {}
  viewer.own(row)?.released.tally else Tally {}
}

// The number of the batch that's being filled, which is how many useful selections came before it.
// So no two batches of a setting and stage have the same.
fn State.next_batch(self, viewer: Viewer, conditions: Conditions) -> Int {
  @released(viewer, conditions).useful_selections
}

// Whether its entries and batches each have the number of the batch that was being filled.
fn Session.is_numbered(self, before: State, viewer: Viewer) -> Bool {
  @entries.all(entry => entry.batch_number == before.next_batch(viewer, entry.conditions))
    and @batches.all(batch => batch.batch_number == before.next_batch(viewer, batch.conditions))
}
