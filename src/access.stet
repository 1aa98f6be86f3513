// Who may read what. Handlers look inside rows only through these functions.
import server/http
import server/private_rows { Private, Reader }
import server/saved_state { Tx }
import ./history { History }
import ./state { State }

// A typist who is looking at her own records.
pub check Viewer { reader: Reader }

pub fn viewer_for(caller: http.SignedIn<Text>) -> Viewer {
  claim result.reader.owner == caller.id

  Viewer { reader: private_rows.read_as(caller.id) }
}

// Who a change is for, which a handler can't set.
pub fn writer_for(tx: Tx) -> Viewer {
  claim result.reader.owner == tx.user_id

  Viewer { reader: private_rows.read_as(tx.user_id) }
}

// Rows are found under their owner's id, so being given someone else's is a bug.
pub fn Viewer.read<T: Copy>(self, stored: Private<T>) -> T {
  claim stored.owner == @reader.owner

  stored.read(@reader) else panic("the row belongs to someone else")
}

pub fn Viewer.history(self, state: State) -> History {
  latest = state.sessions.all().under(@reader.owner).reversed().limit(1).values()
  rows = state.results.all().under(@reader.owner).to_list()
  History {
    current: latest.first().map(stored => @read(stored).last_setting),
    results: rows.map((((_, conditions), stored)) => (conditions, @read(stored).all)),
  }
}
