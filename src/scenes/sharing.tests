// Which summaries a helper can read, and when they move.
import server/scenarios
import ../device { afternoon, good, typed }
import ../summaries { Summary }
import ./replies { useful_selections }
import ./set_up { post, readable, share, sign_up, with_pair, with_server }

test "a helper reads just what she chose, until she takes it back" with scenarios {
  with_server(() => {
    (ann, kim, bo) = (sign_up("ann"), sign_up("kim"), sign_up("bo"))
    post(ann, afternoon(0), good(1000))
    path = share(ann, kim, [:keys, :mistakes])
    expect readable(kim, path) == [:mistakes, :keys] and readable(bo, path) == []
    for summary in Summary.all {
      _ = share(ann, kim, [summary])
      expect readable(kim, path) == [summary]
      expect kim.get("{path}/{summary.name}").body == ann.get("/summaries/{summary.name}").body
    }

    expect ann.get("/helpers").text_at("helpers.0.name") == "kim"
    match each("delete", "choose none", "leave") {
      "delete" => expect ann.delete("/helpers/kim").status() == 204
      "choose none" => expect ann.put("/helpers/kim", `{"summaries":[]}`).status() == 200
      else => expect ann.delete("/me").status() == 204
    }

    expect readable(kim, path) == [] and kim.get("/shared").int_at("typists.size") == 0
  })
}

test "someone who takes a helper's old name gets nothing" with scenarios {
  with_pair(pair => {
    expect pair.kim.delete("/me").status() == 204
    expect readable(sign_up("kim"), pair.path) == []
    expect pair.ann.get("/helpers").int_at("helpers.size") == 0
  })
}

test "a helper who keeps watching sees nothing move until a batch is full" with scenarios {
  with_pair([good(1000)], pair => {
    before = Summary.all.map(summary => pair.kims(summary).body)
    for on_day in 1..=7 {
      post(pair.ann, afternoon(on_day), typed(1000, kept: 7))
      expect Summary.all.map(summary => pair.kims(summary).body) == before
    }

    expect useful_selections(pair.hers(:settings)) == 149
    post(pair.ann, afternoon(8), typed(1000, kept: 1))
    expect useful_selections(pair.kims(:settings)) == 150
  })
}

test "she can share only known summaries, and only with another member" with scenarios {
  with_server(() => {
    (ann, _) = (sign_up("ann"), sign_up("kim"))
    chosen = `{"summaries":["keys","settings","keys"]}`
    expect ann.put("/helpers/ann", chosen).status() == 400
    expect ann.put("/helpers/nobody", chosen).status() == 404
    expect ann.delete("/helpers/kim").status() == 404
    expect ann.put("/helpers/kim", chosen).json_at("summaries") == `["settings","keys"]`
    expect ann.put("/helpers/kim", `{"summaries":["speeds","letters"]}`).status() == 400
    expect ann.get("/helpers").json_at("helpers.0.summaries") == `["settings","keys"]`
  })
}

test "those who share with a helper are listed in pages" with scenarios {
  with_pair(pair => {
    for name in ["bo", "cy"] { _ = share(sign_up(name), pair.kim, [:speeds]) }
    first = pair.kim.get("/shared?limit=2")
    second = pair.kim.get("/shared?limit=2&from={first.text_at("next")}")
    expect first.int_at("typists.size") == 2 and second.int_at("typists.size") == 1
    expect not second.contains(`"next"`)
    names =
      [(first, 0), (first, 1), (second, 0)].map(((page, at)) => page.text_at("typists.{at}.name"))
    expect names.sorted() == ["ann", "bo", "cy"]
    for (limit, status) in [(200, 200), (0, 400), (201, 400)] {
      expect pair.kim.get("/shared?limit={limit}").status() == status
    }
  })
}
