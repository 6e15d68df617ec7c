// The routes that show how the booklet would look now. Until a plan is approved, it's worked out
// for each request, so it's never out of date.
import json { Json }
import server/http { Request, SignedIn }
import server/verbs { Verbs }
import ./album { Album, Details, Upload }
import ./better_copies { BetterCopy }
import ./plan_view { PlanView }
import ./planner { Search }
import ./printing { NeededPixels, Pixels }
import ./state { Booklet, database, viewer }

pub fn add_routes(edit router: http.Router<Text>) {
  router.with(http.Options { cpu: 10s }, group => {
    group.read("GET /booklets/:booklet/plan", show_plan)
    group.read("GET /booklets/:booklet/wanted", show_wanted)
  })
}

fn show_plan(caller: SignedIn<Text>, request: Request, booklet: Str) -> PlanView {
  found = database.state().booklet(viewer(caller), booklet, :organize)
  request.compute(() => PlanView(found))
}

data BetterCopyView is Json {
  upload: Text,
  sender: Text,
  year: Int,
  branch: Text,
  caption: Text,
  is_favorite: Bool,
  pixels: Pixels,
  needed: NeededPixels,
  helps: Text,
}

data WantedView is Json { is_sent_to_print: Bool, wanted: List<BetterCopyView> }

fn better_copy_view(album: Album, better: BetterCopy) -> BetterCopyView {
  photograph = album.photographs[better.photograph]
  Details { year, branch, caption } = photograph.details
  Upload { id, sender, pixels, .. } = better.upload
  BetterCopyView {
    upload: id,
    sender,
    year,
    branch,
    caption,
    is_favorite: photograph.is_favorite(),
    pixels,
    needed: better.needed,
    helps: better.helps.name,
  }
}

fn wanted_view(booklet: Booklet) -> WantedView {
  // Nobody is sent to look for a copy that the booklet is closed to.
  claim if not result.wanted.is_empty() { booklet.check_open() succeeds }

  claim every asked in result.wanted {
    any photograph in booklet.album.photographs {
      not photograph.is_set_aside() and photograph.copies.any(it => it.id == asked.upload)
    }
  }

  Booklet { album, print_order, .. } = booklet
  if print_order is not none { return WantedView { is_sent_to_print: true, wanted: [] } }
  WantedView {
    is_sent_to_print: false,
    wanted: better_copies.wanted(album, Search(album)).map(it => better_copy_view(album, it)),
  }
}

fn show_wanted(caller: SignedIn<Text>, request: Request, booklet: Str) -> WantedView {
  found = database.state().booklet(viewer(caller), booklet, :browse)
  request.compute(() => wanted_view(found))
}
