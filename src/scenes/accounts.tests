// Joining, logging in, leaving, and a device's key.
import json
import server/scenarios { Reply, anonymous, as_user, day, start, wait }
import ../device { Device, afternoon, typed }
import ../main
import ./replies { useful_selections }
import ./set_up { log_in, post, send, sign_up, with_pair, with_server }

fn try_as(name: Str, path: Str, code: Str? = none) -> Reply {
  var body = json.object().put("name", name).put("password", "{name} password")
  if code is some(sent) { body = body.put("code", sent) }
  anonymous().post(path, body.finish())
}

// What a stranger might send in place of the code.
type Guess = anything(Text) | start_of_it(u8) | more_than_it(Char) | in_capitals | not_text(u8)

fn Guess.as_json(self, code: Str) -> Text {
  match self {
    :anything(text) => json.quote(text)
    :start_of_it(size) => json.quote(code[..size % code.size])
    :more_than_it(extra) => json.quote("{code}{extra}")
    :in_capitals => json.quote(code.upper_ascii())
    :not_text(kind) => ["null", "true", "42", "[{json.quote(code)}]", "\{}", "no json"][kind % 6]
  }
}

type NamePart = word | at_sign | domain | symbol(u8) | letter(Char)

fn NamePart.spelled(self) -> Text {
  match self {
    :word => "Kim"
    :at_sign => "@"
    :domain => "@clinic.org"
    :symbol(byte) => "{Char(32 + byte % 95)}"
    :letter(letter) => "{letter}"
  }
}

test "once there's a join code, joining needs it, and logging in doesn't" with scenarios {
  with_server(() => {
    _ = sign_up("ann")
    start(["JOIN_CODE=blue-kettle-42"])
    expect log_in("ann").get("/sessions").status() == 200
    for name in ["kim", "ann"] {
      expect try_as(name, "/join").status() == 403
      expect try_as(name, "/join", "blue").status() == 403
    }

    expect try_as("kim", "/login").status() == 401
    expect try_as("ann", "/join", "blue-kettle-42").status() == 409
    kim = as_user("kim").with_login(try_as("kim", "/join", "blue-kettle-42"))
    expect kim.get("/sessions").status() == 200
  })
}

test "with no join code, or an empty one, anyone may join" with scenarios {
  with_server(() => {
    if each(true, false) { start(["JOIN_CODE="]) }
    expect try_as("ann", "/join").status() == 200 and try_as("kim", "/join", "blue").status() == 200
  })
}

test "whatever is sent in place of the join code, it gets 403 and saves nothing" (guess: Guess)
    with scenarios {
  code = "blue-kettle-42"
  scenarios.run(main.main, settings: ["JOIN_CODE={code}"], () => {
    since = scenarios.checkpoint()
    expect try_as("ann", "/join", code).status() == 200
    before = scenarios.stored_rows()
    refusals = ["ann", "kim"].map(
      name => anonymous().post(
        "/join",
        "\{\"name\":\"{name}\",\"password\":\"a long password\",\"code\":{guess.as_json(code)}}",
      )
    )

    expect refusals.all(reply => reply.status() == 403 and reply.body == refusals[0].body)
    expect scenarios.stored_rows() == before and not since.was_logged(code)
  })
}

test "a name with an @ in it can't join" with scenarios {
  with_server(() => {
    for name in ["kim@clinic.org", "@kim"] {
      refusal = try_as(name, "/join")
      expect refusal.status() == 400 and refusal.contains("a name that isn't an email address")
      expect try_as(name, "/login").status() == 401
    }

    expect try_as("Kim.Lee", "/join").status() == 200
    expect sign_up("ann").put("/helpers/Kim.Lee", `{"summaries":["keys"]}`).status() == 200

    start(["JOIN_CODE=blue-kettle-42"])
    expect try_as("kim@clinic.org", "/join").status() == 403
    expect try_as("kim@clinic.org", "/join", "blue-kettle-42").status() == 400
  })
}

test "joining with no name that can be read gets 400 and bad_name" with scenarios {
  with_server(() => {
    refusal = anonymous().post("/join", each("", "nonsense", `{}`, `{"name":5}`))
    expect refusal.status() == 400 and refusal.text_at("error") == "bad_name"
  })
}

test "whatever name someone joins by, she can share with them" (parts: List<NamePart>)
    with scenarios {
  with_server(() => {
    ann = sign_up("ann")
    spelled = parts.first_items(5).map(part => part.spelled())
    is_form = each(true, false)
    for name in [spelled.join(""), "x{spelled.join("")}@clinic.org"] {
      before = scenarios.stored_rows()
      joined = if is_form {
        anonymous().post("/join", "name={name.percent_encode()}&password=a+long+password", :form)
      } else {
        anonymous().post("/join", "\{\"password\":\"a long password\",\"name\":{json.quote(name)}}")
      }

      if joined.status() != 200 {
        expect joined.status() == 400 and scenarios.stored_rows() == before
        continue
      }

      shared = ann.put("/helpers/{name.percent_encode()}", `{"summaries":["keys"]}`)
      expect shared.status() == 200 and shared.text_at("id") == joined.text_at("id")
      expect not name.has('@')
    }
  })
}

test "an old login needs the password to delete the account" with scenarios {
  with_server(() => {
    ann = sign_up("ann")
    wait(day)
    expect ann.delete("/me").status() == 403
    expect ann.call("DELETE", "/me", `{"password":"ann password"}`).status() == 204
  })
}

test "a new password shuts out whoever had the old one" with scenarios {
  with_server(() => {
    (ann, helper) = (sign_up("ann"), log_in("ann"))
    changed = ann.put("/me/password", `{"password":"ann password","new_password":"hers alone now"}`)
    expect as_user("ann").with_login(changed).get("/sessions").status() == 200
    expect helper.get("/sessions").status() == 401
    expect anonymous().post("/login", "name=ann&password=ann+password", :form).status() == 401
  })
}

test "a device's key can only post sessions, until it's revoked" with scenarios {
  with_pair(pair => {
    added = pair.ann.post("/devices", `{"label":"tablet"}`)
    tablet = as_user("ann").with_login(added, token_at: "key")
    post(tablet, afternoon(0), typed(1000, kept: 2))
    expect useful_selections(pair.hers(:settings)) == 2
    for path in ["/sessions", "/summaries/keys", "/helpers", "/shared", "/devices"] {
      expect tablet.get(path).status() == 401
    }

    expect tablet.put("/helpers/kim", `{"summaries":["keys"]}`).status() == 401
    expect tablet.delete("/sessions").status() == 401

    expect pair.ann.get("/devices").text_at("devices.0.id") == added.text_at("id")
    expect pair.ann.delete("/devices/{added.text_at("id")}").status() == 204
    expect send(tablet, afternoon(1), typed(1000, kept: 2)).status() == 401
  })
}

test "logging out ends just that login, and not a device key that it made" with scenarios {
  var device = Device()
  device.tap(List.filled(100, (1, 2)))
  with_pair(pair => {
    second = log_in("ann")
    tablet =
      as_user("ann").with_login(second.post("/devices", `{"label":"tablet"}`), token_at: "key")
    expect second.post("/logout", "").status() == 204
    expect second.get("/sessions").status() == 401 and pair.ann.get("/sessions").status() == 200
    post(tablet, afternoon(0), device)
  })
}
