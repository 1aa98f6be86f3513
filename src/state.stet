// The stored data, and the rules that it follows. Only totals are stored, and never events.
import server/private_rows { Private }
import server/saved_state { Tx }
import server/store
import ./setting { Setting }
import ./tally { Tally }

pub data Session { last_setting: Setting, total: Tally }

// Each key begins with the typist's id.
pub type State {
  pub sessions: store.Table<(Text, Moment), Private<Session>> = store.Table(),  // by start
}

pub State is store.Tables

pub const database = saved_state.Database<State>.new()

// Deletes a removed member's rows. The library calls it as that member.
pub fn State.remove_member(edit self, edit tx: Tx, _member_id: Str) {
  State { sessions: _ } = self  // A new table won't compile until it's listed here.
  _ = @sessions.remove_range(:under(tx.user_id))
}

pub State is saved_state.Stored {
  keeps_members = true

  fn rules(before: State, after: State, edit tx: Tx) {
    State { sessions } = after  // A new table won't compile until it's listed here.

    own_sessions = sessions.all_changes(before.sessions, ((owner, _), _, _) => owner == tx.user_id)
      and sessions.all_new_values(before.sessions, row => row.owner, id => id == tx.user_id)
    tx.guard_rule("a member can change only their own sessions", own_sessions)

    tx.guard_rule(
      "a member has at most 50,000 sessions",
      sessions.count_under(tx.user_id) <= 50_000,
      message: "You have too many sessions.",
    )
  }
}
