// Keeps her from erasing everything by mistake. Sessions can't be erased singly, since their
// results have been added together. So the two routes that erase them all refuse a request that may
// be meant to erase just one.
import error
import json { Json }
import server/account
import server/http { Request }
import ./recording

// For `DELETE /sessions`. It takes no input, so whatever is sent along may be meant to pick some
// out.
pub fn refuse_any_input(request: Request, body: http.Body) {
  query = request.target().cut('?').1 else ""
  error.check(
    query.is_empty() and is_empty_body(body.bytes),
    "this route erases all sessions and takes no input, but one session can be set aside",
    code: "erases_all",
  )
}

data NoFields is Json {}

fn is_empty_body(body: [u8]) -> Bool {
  if body.is_empty() { return true }
  _ = json.decode_strict<NoFields>(body) catch _ { return false }
  true
}

// For `DELETE /me`. It can take a password, and ignores other input unless that names a session.
pub fn refuse_a_named_session(request: Request, body: http.Body) {
  error.check(
    not names_a_session(request, body),
    "this route erases the account and all sessions, but one session can be set aside",
    code: "erases_all",
  )
}

// A session is known by its start, which a client might send in the query, as a field of the body,
// or as the whole body.
fn names_a_session(request: Request, body: http.Body) -> Bool {
  request.target().contains("started_at")
    or account.text_if_sent(request, "started_at") is not none
    or recording.parse_start(body.bytes.utf8() else "") is not none
}
