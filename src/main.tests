// These tests find each route by themselves, and try it on the real server. src/scenes has the
// other tests of the whole server, with a file for each subject.
import server/access_test { Customer }
import server/request_search
import server/scenarios { anonymous, as_user }
import server/two_worlds
import ./device { Device, afternoon, grid }
import ./summaries { Summary }
import ./scenes/set_up { log_in, post, send, send_mark, share, sign_up, with_server }

fn set_up_customer(name: Str) -> Customer {
  first = as_user(name)
    .with_login(anonymous().post("/join", "name={name}&password={name}+at+first", :form))
  change = "password={name}+at+first&new_password={name}+password"
  (owner, spare) = (first.with_login(first.put("/me/password", change, :form)), log_in(name))
  expect owner.delete("/sessions").status() == 204
  var device = Device(grid(1000, "{name}'s grid"))
  device.select(1, 2)
  device.undo()
  device.pause()
  device.change_to(grid(800, "{name}'s grid"))
  device.select(0, 1)
  post(owner, afternoon(0), device)
  for set_aside in [true, false] {
    expect send_mark(owner, "{afternoon(0)}", set_aside).status() == 200
  }

  expect owner.post("/devices", "label={name}&password={name}+password", :form).status() == 201
  helper = sign_up("{name}-helper")
  expect helper.get("{share(owner, helper, Summary.all)}/speeds").contains("{name}'s grid")
  Customer { people: [owner, helper], leavers: [(spare, spare.new_request("POST", "/logout", ""))] }
}

test "each route keeps customers apart" with scenarios {
  set_time_limit(5m)

  // One therapist may help several typists, so anyone may name any member as their helper.
  access_test.run(with_server, set_up_customer, [:shared_input("PUT /helpers/:name", "name")])
}

test "no sequence of requests breaks a rule" (seed: request_search.Seed) with scenarios {
  request_search.run(with_server, seed, set_up_customer)
}

test "nobody else can tell that Ann has typed" with scenarios {
  two_worlds.run(with_server, worlds => {
    (ann, bo) = (set_up_customer("ann").people[0], set_up_customer("bo").people[0])
    var device = Device(grid(1000, "ann's grid"))
    device.select(1, 2, times: 2)
    _ = worlds.secretly(
      owner: ann,
      outsiders: [bo, anonymous()],
      () => send(ann, afternoon(1), device),
    )
  })
}
