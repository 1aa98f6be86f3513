// The routes by which a typist chooses what her helpers read, and by which they read it.
import error
import json { Json }
import server/http { Request, Response, SignedIn }
import server/members
import server/verbs { Verbs }
import ./access
import ./paging { PageWanted }
import ./state { database, Grant }
import ./summaries { Summary }

pub fn add_routes(edit router: http.Router<Text>) {
  router.write("PUT /helpers/:name", share)
  router.write("DELETE /helpers/:name", stop_sharing)
  router.read("GET /helpers", list_helpers)
  router.read("GET /shared", list_typists)
  router.read("GET /shared/:typist/:summary", read_shared)
}

data Share is Json { id: Text, name: Text, summaries: List<Summary> }

data Chosen is Json { summaries: List<Summary> }

// Replaces what this helper may read. The grant is saved under their id, so it doesn't pass to
// someone who takes the name later.
fn share(caller: SignedIn<Text>, request: Request, name: Str, chosen: Chosen) -> Response {
  summaries = Summary.all.filter(summary => chosen.summaries.has(summary))
  database.write(request, caller, (state, tx) => {
    helper = error.found(tx.members.by_name(name))
    error.check(helper.id != tx.user_id, "you can't be your own helper", code: "own_helper")
    if summaries.is_empty() {
      state.grants.remove((tx.user_id, helper.id))
    } else {
      state.grants.put((tx.user_id, helper.id), Grant { summaries })
    }

    http.json_of(200, Share { id: helper.id, name: helper.name, summaries })
  })
}

fn stop_sharing(caller: SignedIn<Text>, request: Request, name: Str) -> Response {
  database.write(request, caller, (state, tx) => {
    key = (tx.user_id, error.found(tx.members.by_name(name)).id)
    if not state.grants.has(key) { fail error.not_found() }
    state.grants.remove(key)
    http.empty(204)
  })
}

// Returns none for someone who has left, since their grants are deleted a moment later.
fn describe(member: members.Member?, grant: Grant) -> Share? {
  member.map(found => Share { id: found.id, name: found.name, summaries: grant.summaries })
}

data Helpers is Json { helpers: List<Share> }

fn list_helpers(caller: SignedIn<Text>) -> Helpers {
  grants = database.state().grants.all().under(caller.id).to_list()
  everyone = database.members()
  Helpers {
    helpers: grants.filter_map((((_, helper), grant)) => describe(everyone.get(helper), grant)),
  }
}

data Typists is Json { typists: List<Share>, next: Text? }

fn list_typists(caller: SignedIn<Text>, request: Request, wanted: PageWanted) -> Typists {
  everyone = database.members()
  database.read(request, state => {
    grants = state.grants.all_with_key(it => it.helper, caller.id)
    page = grants.page(wanted.from, wanted.limit, ((typist, _), grant) => {
      describe(everyone.get(typist), grant)
    })

    Typists { typists: page.items, next: page.next }
  })
}

fn read_shared(
  caller: SignedIn<Text>,
  request: Request,
  typist: Str,
  summary: Summary,
) -> Response {
  claim before access.shared_summary(_, reader, whose, asked) {
    reader.id == caller.id and whose == typist and asked == summary
  }

  claim if succeeds {
    any access.shared_summary returned some(reply) { identical(reply, result) }
  }

  _ = error.found(database.members().get(typist))
  database.read(
    request,
    state => error.found(access.shared_summary(state, caller, typist, summary)),
  )
}
