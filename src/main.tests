// These tests run the real server on a simulated network, disk and clock.
import json
import server/access_test { Customer }
import server/request_search
import server/scenarios { TestClient, anonymous, as_user, day, kill, start, wait }

fn with_server(scenario: fn()) { scenarios.run(main, scenario) }

fn sign_up(name: Str) -> TestClient {
  as_user(name).with_login(anonymous().post("/join", "name={name}&password={name}+password", :form))
}

fn log_in(name: Str) -> TestClient {
  as_user(name)
    .with_login(anonymous().post("/login", "name={name}&password={name}+password", :form))
}

// A booklet's path, and the people who work on it.
data Family { path: Text, organizer: TestClient, relative: TestClient, printer: TestClient }

// Returns the guest and their id.
fn invite(organizer: TestClient, path: Str, name: Str, role: Str) -> (TestClient, Text) {
  reply =
    organizer.post("{path}/guests", json.object().put("name", name).put("role", role).finish())
  (as_user(name).with_login(reply, token_at: "key"), reply.text_at("id"))
}

fn new_family(name: Str = "ann") -> Family {
  organizer = sign_up(name)
  started = organizer.post("/booklets", json.object().put("title", "{name}'s mother").finish())
  path = "/booklets/{started.text_at("id")}"
  Family {
    path,
    organizer,
    relative: invite(organizer, path, "{name}'s cousin", "relative").0,
    printer: invite(organizer, path, "{name}'s printer", "printer").0,
  }
}

test "a guest's key finds their booklet until it's revoked" with scenarios {
  with_server(() => {
    Family { path, organizer, .. } = new_family()
    _ = organizer.post("/booklets", `{"title":"Another family"}`)
    (dee, id) = invite(organizer, path, "Dee", "relative")
    expect organizer.get("{path}/guests").int_at("guests.size") == 3
    expect organizer.get("/booklets").int_at("booklets.size") == 2
    expect dee.get("/booklets").int_at("booklets.size") == 1
    expect dee.get("/booklets").text_at("booklets.0.title") == "ann's mother"

    expect organizer.delete("{path}/guests/{id}").status() == 204
    expect dee.get("/booklets").status() == 401
  })
}

test "a guest can't organize, and their key ends with the booklet" with scenarios {
  with_server(() => {
    Family { path, organizer, relative, printer } = new_family()
    for guest in [relative, printer] {
      expect guest.post("/booklets", `{"title":"Mine"}`).status() == 403
      expect guest.post("{path}/guests", `{"name":"Eve","role":"relative"}`).status() == 403
      expect guest.delete(path).status() == 403
    }

    expect organizer.delete(path).status() == 204
    expect relative.get("/booklets").status() == 401
  })
}

test "a booklet is started once for each idempotency key, even across a crash" with scenarios {
  with_server(() => {
    ann = sign_up("ann").with_header("idempotency-key", "k")
    id = ann.post("/booklets", `{"title":"Rose"}`).text_at("id")
    kill()
    start([])
    expect ann.post("/booklets", `{"title":"Rose"}`).text_at("id") == id
  })
}

test "an old session needs the password to delete the account" with scenarios {
  with_server(() => {
    ann = sign_up("ann")
    wait(day)
    expect ann.delete("/me").status() == 403
    expect ann.call("DELETE", "/me", `{"password":"ann password"}`).status() == 204
  })
}

// One family, for the tests below, which find each route by themselves.
fn set_up_customer(name: Str) -> Customer {
  Family { path, organizer, relative, printer } = new_family(name)
  spare_session = log_in(name)
  (spare_guest, id) = invite(organizer, path, "{name}'s uncle", "relative")
  Customer {
    people: [organizer, relative, printer],
    leavers: [
      (spare_session, spare_session.new_request("POST", "/logout", "")),
      (spare_guest, organizer.new_request("DELETE", "{path}/guests/{id}", "")),
    ],
  }
}

test "each route keeps families apart" with scenarios {
  set_time_limit(5m)
  access_test.run(with_server, set_up_customer)
}

test "no sequence of requests breaks a rule" (seed: request_search.Seed) with scenarios {
  request_search.run(with_server, seed, set_up_customer)
}
