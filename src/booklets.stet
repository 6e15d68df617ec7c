// The routes that start, show and delete a booklet.
import json { Json }
import server/http { Created, Reply, Request, Response, SignedIn }
import server/verbs { Verbs }
import ./state { database, Title, viewer }

pub fn add_routes(edit router: http.Router<Text>) {
  router.write("POST /booklets", create)
  router.read("GET /booklets", list)
  router.write("DELETE /booklets/:booklet", delete)
}

data NewBooklet is Json { title: Title }
data BookletSummary is Json { id: Text, title: Text }
data BookletList is Json { booklets: List<BookletSummary> }

fn create(caller: SignedIn<Text>, request: Request, new: NewBooklet) -> Response {
  database.write(request, caller, (state, tx) => {
    id = state.add_booklet(edit tx, new.title)
    Created(BookletSummary { id, title: new.title }).respond()
  })
}

fn list(caller: SignedIn<Text>, request: Request) -> BookletList {
  database.read(request, state => {
    var booklets = List<BookletSummary>()
    for id in state.booklet_ids(viewer(caller)) {
      booklets.push(BookletSummary {
        id,
        title: state.booklet(viewer(caller), id, :see_title).title,
      })
    }

    BookletList { booklets }
  })
}

fn delete(caller: SignedIn<Text>, request: Request, booklet: Str) -> Response {
  database.write(request, caller, (state, tx) => {
    state.remove_booklet(tx, booklet)
    http.empty(204)
  })
}
