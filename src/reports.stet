// The routes that show how the booklet would look now. A plan is worked out for each request, so
// it's never out of date.
import json { Json }
import server/http { Request, SignedIn }
import server/verbs { Verbs }
import ./album { Album, Details, Lock, Upload }
import ./better_copies { BetterCopy }
import ./omissions { Omission }
import ./plan { Placement }
import ./planner { Search }
import ./printing { Crop, Frame, NeededPixels, Pixels, Standard }
import ./state { Booklet, database, viewer }
import ./uploads { PhotographView }

pub fn add_routes(edit router: http.Router<Text>) {
  router.with(http.Options { cpu: 10s }, group => {
    group.read("GET /booklets/:booklet/plan", show_plan)
    group.read("GET /booklets/:booklet/wanted", show_wanted)
  })
}

data PictureView is Json {
  upload: Text,
  year: Int,
  branch: Text,
  caption: Text,
  is_favorite: Bool,
  dpi: Int,
  crop: Crop,
}

data FrameView {
  number: Int,
  page: Int,
  width_mm: Int,
  height_mm: Int,
  picture: PictureView?,
  lock: Lock?,
}

FrameView is Json { writes_null = true }

data OmissionView is Json { photograph: PhotographView, reason: Text, explanation: Text }

data PlanView is Json {
  revision: Int,
  is_sent_to_print: Bool,
  standard: Standard,
  frames: List<FrameView>,
  omitted_favorites: List<OmissionView>,
}

fn picture_view(album: Album, frame: Frame, placed: Placement) -> PictureView {
  details = album.photographs[placed.photograph].details
  PictureView {
    upload: placed.upload.id,
    year: details.year,
    branch: details.branch,
    caption: details.caption,
    is_favorite: details.is_favorite,
    dpi: printing.dpi_in(placed.upload.pixels, frame),
    crop: placed.crop,
  }
}

fn frame_view(album: Album, at: Size, slot: Placement?) -> FrameView {
  frame = album.layout.frames[at]
  FrameView {
    number: at + 1,
    page: frame.page,
    width_mm: frame.width_mm,
    height_mm: frame.height_mm,
    picture: slot.map(placed => picture_view(album, frame, placed)),
    lock: album.locks.get(at),
  }
}

fn omission_view(album: Album, omission: Omission) -> OmissionView {
  OmissionView {
    photograph: uploads.view_of(album.photographs[omission.photograph]),
    reason: omission.reason.code(),
    explanation: omission.reason.explanation(),
  }
}

fn show_plan(caller: SignedIn<Text>, request: Request, booklet: Str) -> PlanView {
  Booklet { album, revision, print_order, .. } =
    database.state().booklet(viewer(caller), booklet, :organize)
  request.compute(() => {
    search = Search(album)
    filled = planner.fill(album, search)
    omitted = omissions.omitted_favorites(album, search.openings, filled)
    PlanView {
      revision,
      is_sent_to_print: print_order is not none,
      standard: album.layout.standard,
      frames: List.filled_by(
        filled.placements.size,
        at => frame_view(album, at, filled.placements[at]),
      ),
      omitted_favorites: omitted.map(it => omission_view(album, it)),
    }
  })
}

data BetterCopyView is Json {
  upload: Text,
  sender: Text,
  year: Int,
  branch: Text,
  caption: Text,
  is_favorite: Bool,
  pixels: Pixels,
  needed: NeededPixels,
}

data WantedView is Json { wanted: List<BetterCopyView> }

fn better_copy_view(album: Album, better: BetterCopy) -> BetterCopyView {
  Details { year, branch, caption, is_favorite } = album.photographs[better.photograph].details
  Upload { id, sender, pixels, .. } = better.upload
  BetterCopyView {
    upload: id,
    sender,
    year,
    branch,
    caption,
    is_favorite,
    pixels,
    needed: better.needed,
  }
}

fn show_wanted(caller: SignedIn<Text>, request: Request, booklet: Str) -> WantedView {
  album = database.state().booklet(viewer(caller), booklet, :browse).album
  request.compute(() => {
    WantedView {
      wanted: better_copies.wanted(album, Search(album)).map(it => better_copy_view(album, it)),
    }
  })
}
