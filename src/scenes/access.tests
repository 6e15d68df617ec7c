// Who may use each route, and when that ends.
import tasks
import server/scenarios { TestClient, anonymous, wait }
import ../main {
  Family, busy_family, invite, new_family, send, sign_up, start_booklet, with_server,
}
import ../sample_files { jpeg }
import ../state { GuestRole }

// A route, a body that works for it, the status that it then gets, and the guests who may use it.
data Route { text: Text, status: Int, body: Text = "", guests: List<GuestRole> = [] }

// This is README.md's table. UPLOAD and REVISION stand for the booklet's own.
const booklet_routes: List<Route> = [
  Route { text: "DELETE /booklets/:booklet", status: 204 },
  Route {
    text: "POST /booklets/:booklet/guests",
    status: 201,
    body: `{"name":"Eve","role":"relative"}`,
  },
  Route { text: "GET /booklets/:booklet/guests", status: 200 },
  Route { text: "DELETE /booklets/:booklet/guests/:guest", status: 204 },
  Route { text: "PUT /booklets/:booklet/layout", status: 204, body: `{"frames":[]}` },
  Route { text: "POST /booklets/:booklet/uploads", status: 201, guests: [:relative] },
  Route { text: "GET /booklets/:booklet/photographs", status: 200, guests: [:relative] },
  Route { text: "GET /booklets/:booklet/uploads/:upload", status: 200, guests: [:relative] },
  Route { text: "DELETE /booklets/:booklet/uploads/:upload", status: 204 },
  Route {
    text: "PATCH /booklets/:booklet/photographs/:upload",
    status: 204,
    body: `{"year":1960}`,
  },
  Route {
    text: "PUT /booklets/:booklet/uploads/:upload/copy-of",
    status: 204,
    body: `{"upload":"UPLOAD"}`,
  },
  Route { text: "DELETE /booklets/:booklet/uploads/:upload/copy-of", status: 204 },
  Route { text: "PUT /booklets/:booklet/locks/:frame", status: 204, body: `{"upload":"UPLOAD"}` },
  Route { text: "DELETE /booklets/:booklet/locks/:frame", status: 204 },
  Route { text: "GET /booklets/:booklet/plan", status: 200 },
  Route { text: "GET /booklets/:booklet/wanted", status: 200, guests: [:relative] },
  Route { text: "PUT /booklets/:booklet/print-order", status: 204, body: `{"revision":REVISION}` },
  Route { text: "DELETE /booklets/:booklet/print-order", status: 204 },
  Route { text: "GET /booklets/:booklet/print-order", status: 200, guests: [:printer] },
]

test "no route is left out of the tests of who may use it" with scenarios {
  with_server(() => {
    others: List<Text> = [
      "POST /join",
      "POST /login",
      "POST /logout",
      "DELETE /me",
      "POST /booklets",
      "GET /booklets",
      "GET /healthz",
    ]
    expect scenarios.served_routes().map(((method, pattern)) => "{method} {pattern}").sorted()
      == (booklet_routes.map(it => it.text) + others).sorted()
  })
}

// What someone who may use the route gets. A booklet at the printer is closed to edits.
fn Route.status_when(self, is_at_printer: Bool) -> Int {
  if @text == "GET /booklets/:booklet/print-order" and not is_at_printer { return 409 }
  is_edit = not @text.starts_with("GET")
    and ["/layout", "/uploads", "/photographs", "/locks"].any(part => @text.contains(part))
  if is_edit and is_at_printer { 409 } else { @status }
}

// Sends the route's request as each kind of caller, about a new booklet. The upload that its path
// names is too small to be in the order.
fn try_everyone(route: Route, organizer: TestClient, strangers: Family, is_at_printer: Bool) {
  family = start_booklet(organizer, "ann")
  _ = family.lay_out(1)
  (chosen, tiny) = (family.upload(1950, 3000, 2000), family.upload(1950, 300, 200))
  (revoked, revoked_id) = invite(organizer, family.path, "Dee", "relative")
  _ = organizer.delete("{family.path}/guests/{revoked_id}")
  revision = family.plan().int_at("revision")
  if is_at_printer { expect family.approve(revision).status() == 204 }

  (method, pattern) = route.text.cut(' ')
  path = (pattern else "")
    .replace("/booklets/:booklet", family.path)
    .replace(":guest", organizer.get("{family.path}/guests").text_at("guests.0.id"))
    .replace(":upload", tiny)
    .replace(":frame", "1")
  body = route.body.replace("UPLOAD", chosen).replace("REVISION", "{revision}")
  allowed = route.status_when(is_at_printer)
  callers = [
    (anonymous(), 401),
    (revoked, 401),
    (strangers.organizer, 404),
    (strangers.relative, 404),
    (strangers.printer, 404),
    (family.relative, if route.guests.has(:relative) { allowed } else { 403 }),
    (family.printer, if route.guests.has(:printer) { allowed } else { 403 }),
    (organizer, allowed),
  ]

  for (caller, status) in callers {
    reply = if route.text == "POST /booklets/:booklet/uploads" {
      send(caller, family.path, jpeg(9, 6, caller.name))
    } else {
      caller.call(method, path, body)
    }

    expect (route.text, caller.name, reply.status()) == (route.text, caller.name, status)
  }
}

test "each of a booklet's routes admits the roles that it should, and nobody else" with scenarios {
  set_time_limit(2m)
  with_server(() => {
    (organizer, strangers) = (sign_up("ann"), new_family("bo"))
    is_at_printer = each(false, true)
    for route in booklet_routes { try_everyone(route, organizer, strangers, is_at_printer) }
  })
}

test "however a guest's access is ended, no route admits them after the reply" with scenarios {
  set_time_limit(2m)
  with_server(() => {
    family = busy_family("ann")
    Family { path, organizer, .. } = family
    (guest, id) = invite(organizer, path, "Dee", each("relative", "printer"))
    plan = family.plan()
    expect family.approve(plan.int_at("revision")).status() == 204

    // Whatever is left to do after the reply has to wait for the disk.
    scenarios.set_disk_fault(:slow(1s))
    expect organizer.delete(each("{path}/guests/{id}", path, "/me")).status() == 204
    for (method, pattern) in scenarios.served_routes() {
      if not pattern.starts_with("/booklets") { continue }
      address = pattern
        .replace("/booklets/:booklet", path)
        .replace(":guest", id)
        .replace(":upload", plan.text_at("frames.0.picture.upload"))
        .replace(":frame", "1")
      expect (method, pattern, guest.call(method, address, "").status()) == (method, pattern, 401)
    }
  })
}

test "a key that's revoked while its file is arriving adds nothing" with scenarios {
  with_server(() => {
    Family { path, organizer, .. } = new_family()
    (dee, id) = invite(organizer, path, "Dee", "relative")

    // The server cuts a long request off by itself. A short one is refused as it's saved.
    (duration, refusal) = each((2s, 401), (20s, 504))
    statuses = tasks.map_index(2, i => {
      if i == 0 {
        return send(dee.with_slow_body(duration), path, jpeg(9, 6)).status()
      }

      wait(duration / 4)
      organizer.delete("{path}/guests/{id}").status()
    })

    expect statuses == [refusal, 204]
    expect organizer.get("{path}/photographs").int_at("photographs.size") == 0
  })
}
