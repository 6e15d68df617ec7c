// The routes by which the organizer sends a booklet to print, and the printer collects it.
import json { Json }
import server/http { Request, Response, SignedIn }
import server/verbs { Verbs }
import ./order_view { OrderView }
import ./planner { Search }
import ./state { database, viewer }

pub fn add_routes(edit router: http.Router<Text>) {
  router.with(
    http.Options { cpu: 10s },
    group => group.write("PUT /booklets/:booklet/print-order", approve),
  )
  router.read("GET /booklets/:booklet/print-order", show)
  router.write("DELETE /booklets/:booklet/print-order", withdraw)
}

// `revision` is that of the plan that the organizer looked at.
data Approval is Json { revision: Int }

fn approve(caller: SignedIn<Text>, request: Request, booklet: Str, approval: Approval) -> Response {
  seen = database.state().booklet(viewer(caller), booklet, :organize)
  seen.check_revision(approval.revision)

  // Planning is too slow to do inside the change, which checks that the album is still this one.
  plan = request.compute(() => planner.fill(seen.album, Search(seen.album)))
  database.write(request, caller, (state, tx) => {
    state.send_to_print(tx, booklet, seen.revision, plan)
    http.empty(204)
  })
}

fn withdraw(caller: SignedIn<Text>, request: Request, booklet: Str) -> Response {
  database.write(request, caller, (state, tx) => {
    state.withdraw_from_print(tx, booklet)
    http.empty(204)
  })
}

fn show(caller: SignedIn<Text>, request: Request, booklet: Str) -> OrderView {
  database.read(request, state => OrderView(state, viewer(caller), booklet))
}
