// The routes by which an organizer lets relatives and the printer in. A guest has no account, only
// a key to one booklet.
import codec
import json { Json }
import server/auth
import server/http { Request, Response, SignedIn }
import server/verbs { Verbs }
import ./state { database, Guest, GuestName, GuestRole, viewer }

pub fn add_routes(edit router: http.Router<Text>) {
  router.write("POST /booklets/:booklet/guests", invite)
  router.read("GET /booklets/:booklet/guests", list)
  router.write("DELETE /booklets/:booklet/guests/:guest", revoke)
}

pub fn identify(request: http.SignInRequest) -> auth.SignIn<Text> {
  auth.by_hash(request.bearer(), hash => {
    id = database.state().guest_with_key(database.members(), codec.hex(hash)) else return :unknown
    :found(id, 0)
  })
}

data Invitation is Json { name: GuestName, role: GuestRole }
data GuestView is Json { id: Text, name: Text, role: GuestRole }
data GuestList is Json { guests: List<GuestView> }

fn invite(
  caller: SignedIn<Text>,
  request: Request,
  booklet: Str,
  invitation: Invitation,
) -> Response {
  Invitation { name, role } = invitation
  database.write(request, caller, (state, tx) => {
    key = auth.new_token()
    id = state.add_guest(edit tx, booklet, Guest { name, role, key_hash: codec.hex(key.hash) })
    http.json_of(201, GuestView { id, name, role }).with_token("key", key)
  })
}

fn list(caller: SignedIn<Text>, request: Request, booklet: Str) -> GuestList {
  guests = database.read(request, state => state.guests_of(viewer(caller), booklet))
  GuestList {
    guests: guests.map(((id, guest)) => GuestView { id, name: guest.name, role: guest.role }),
  }
}

fn revoke(caller: SignedIn<Text>, request: Request, booklet: Str, guest: Str) -> Response {
  database.write(request, caller, (state, tx) => {
    state.remove_guest(tx, booklet, guest)
    http.empty(204)
  })
}
