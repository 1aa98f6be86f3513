// Erasing all of her sessions, and never doing so by mistake.
import json
import tasks
import server/scenarios { Reply, TestClient }
import ../device { afternoon, good, typed }
import ./replies { shown }
import ./set_up { post, send_mark, sign_up, with_pair, with_server }

type Naming = in_path | in_query | in_json | in_form | as_body

fn send_naming(client: TestClient, method: Str, path: Str, naming: Naming, start: Moment) -> Reply {
  match naming {
    :in_path => client.call(method, "{path}/{start}", "")
    :in_query => client.call(method, "{path}?started_at={start}", "")
    :in_json => client.call(method, path, json.object().put("started_at", "{start}").finish())
    :in_form => client.call(method, path, "started_at={start}", :form)
    :as_body => client.call(method, path, "{start}", :text)
  }
}

type Extra = query(Text, Text?) | field(Text, Text?) | body(Text, scenarios.BodyType)

test "a try at erasing one session gets 400 and erases nothing" with scenarios {
  with_pair(List.filled(2, good(1000)), pair => {
    before = (pair.ann.get("/sessions").body, pair.everything())
    for (path, body) in [
      ("/sessions?started_at=2024-01-01T16:00:00Z", ""),
      ("/sessions?limit=1", ""),
      ("/sessions", `{"started_at":"2024-01-01T16:00:00Z"}`),
      ("/sessions", "nonsense"),
    ] {
      refusal = pair.ann.call("DELETE", path, body)
      expect refusal.status() == 400
      expect refusal.contains("erases all sessions") and refusal.contains("set aside")
      expect (pair.ann.get("/sessions").body, pair.everything()) == before
    }

    expect pair.ann.call("DELETE", "/sessions", each("", "\{}", "\{ }\n")).status() == 204
    expect pair.ann.get("/sessions").int_at("sessions.size") == 0
  })
}

test "a request that names one session erases none, wherever it's sent and however it names it"
    with scenarios {
  with_pair(List.filled(2, typed(1000, kept: 1)), pair => {
    before = pair.ann.get("/sessions").body
    (path, naming) = (each("/sessions", "/me", "/helpers/kim", "/devices"), each(Naming.all))

    // She has no session on day 2.
    for on_day in 1..=2 {
      for method in ["GET", "POST", "PUT", "PATCH", "DELETE"] {
        _ = send_naming(pair.ann, method, path, naming, afternoon(on_day))
        expect pair.ann.get("/sessions").body == before
      }
    }
  })
}

test "whatever else comes with a request to erase, it gets 400 and erases nothing" (extra: Extra)
    with scenarios {
  with_server(() => {
    ann = sign_up("ann")
    post(ann, afternoon(0), typed(1000, kept: 1))
    before = ann.get("/sessions").body
    refusal = match extra {
      :query(name, value) => {
        given = value.map(text => "={text.percent_encode()}") else ""
        ann.delete("/sessions?x{name.percent_encode()}{given}")
      }
      :field(name, value) => {
        given = value.map(text => json.quote(text)) else "null"
        ann.call("DELETE", "/sessions", "\{{json.quote(name)}:{given}}")
      }
      :body(text, body_type) => ann.call("DELETE", "/sessions", "\{}{text}\{}", body_type)
    }

    expect refusal.status() == 400 and ann.get("/sessions").body == before
  })
}

test "sessions that race with each other and with erasing are each counted whole, or gone"
    with scenarios {
  with_pair(pair => {
    simulate(only: [], () => {
      _ = tasks.map_index(5, i => match i {
        0 => expect pair.ann.delete("/sessions").status() == 204
        1 => expect shown(pair.kims(:settings)).all((_, sums) => sums == (60, 240_000))
        else => post(pair.ann, afternoon(i), typed(1000, kept: 20))
      })
    })

    left = pair.ann.get("/sessions").int_at("sessions.size")
    expect (shown(pair.hers(:settings)).get(1000) else (0, 0)) == (20 * left, 80_000 * left)
    expect shown(pair.kims(:settings)).get(1000) == if left == 3 { (60, 240_000) } else { none }
  })
}

test "a mark that races with erasing doesn't bring the session back" with scenarios {
  with_pair([typed(1000, kept: 1)], pair => {
    simulate(only: [], () => {
      _ = tasks.map_index(3, i => match i {
        0 => expect pair.ann.delete("/sessions").status() == 204
        else => expect send_mark(pair.ann, "{afternoon(0)}", i == 1).status() is 200 | 404
      })
    })

    expect pair.ann.get("/sessions").int_at("sessions.size") == 0
  })
}
