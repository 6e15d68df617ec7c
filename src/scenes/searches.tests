// Searches that find each route by themselves, and look for a request that breaks a rule.
import server/access_test { Customer }
import server/request_search
import server/scenarios { TestClient, anonymous, as_user }
import ../main { Family, invite, new_family, send, start_booklet, three_sizes, with_server }
import ../sample_files { jpeg }

fn log_in(name: Str) -> TestClient {
  as_user(name)
    .with_login(anonymous().post("/login", "name={name}&password={name}+password", :form))
}

// One family, for the tests below, which find each route by themselves.
fn set_up_customer(name: Str) -> Customer {
  family = new_family(name)
  Family { path, organizer, relative, .. } = family
  _ = family.offer([three_sizes, three_sizes], `{"min_dpi":300}`)
  spare_session = log_in(name)
  (spare_guest, id) = invite(organizer, path, "{name}'s uncle", "relative")

  // The access test sends this same file to the other family's booklet, so it mustn't hold the
  // name.
  sent = send(spare_guest, path, jpeg(1800, 1200), "year=1950&branch={name}&caption={name}")
  _ = family.lock_at(1, sent.text_at("id"), (75, 50))
  _ = organizer.delete("{path}/locks/1")
  tiny = send(relative, path, jpeg(180, 120), "year=1960&branch={name}").text_at("id")
  _ = family.mark_as_copy(tiny, sent.text_at("id"))
  _ = organizer.delete("{path}/uploads/{tiny}/copy-of")

  // A second booklet is at the printer.
  finished = start_booklet(organizer, "{name}'s niece")
  _ = finished.offer([three_sizes], `{"min_dpi":300}`)
  _ = finished.upload(1950, 3000, 2000)
  _ = finished.approve(finished.plan().int_at("revision"))
  Customer {
    people: [organizer, relative, finished.printer],
    leavers: [
      (spare_session, spare_session.new_request("POST", "/logout", "")),
      (spare_guest, organizer.new_request("DELETE", "{path}/guests/{id}", "")),
    ],
  }
}

test "each route keeps families apart" with scenarios {
  set_time_limit(5m)
  access_test.run(with_server, set_up_customer)
}

test "no sequence of requests breaks a rule" (seed: request_search.Seed) with scenarios {
  set_time_limit(5m)
  request_search.run(with_server, seed, set_up_customer)
}
