// The routes that start, show and delete a booklet.
import json { Json }
import server/http { Created, Reply, Request, Response, SignedIn }
import server/verbs { Verbs }
import ./state { database, Title }

pub fn add_routes(edit router: http.Router<Text>) { router.write("POST /booklets", create) }

data NewBooklet is Json { title: Title }
data BookletSummary is Json { id: Text, title: Text }

fn create(caller: SignedIn<Text>, request: Request, new: NewBooklet) -> Response {
  database.write(request, caller, (state, tx) => {
    id = state.add_booklet(edit tx, new.title)
    Created(BookletSummary { id, title: new.title }).respond()
  })
}
