// Fills an album's frames. The search only proposes a plan, and plan.stet checks it.
import ./album { Album, Photograph, Upload }
import ./fits { Fit, fits_of }
import ./openings { Opening, locked_photographs, openings_of }
import ./plan { Placement, Plan }
import ./printing { Frame, FrameSize, Standard }
import ./priority
import ./seating { Candidate }
import ./shares
import ./timeline { Timeline }

// What the plan and the advice about it both start from.
pub type Search {
  pub readonly openings: List<Opening>,
  pub readonly timeline: Timeline,

  // These are by the photograph's position in the album.
  fits: List<List<Fit>>,
  worths: List<Int>,
}

pub fn Search.new(album: Album) -> Search {
  openings = openings_of(album)
  fits = fits_of(album, openings)
  worths = priority.worths_of(album, fits, locked_photographs(openings))
  timeline = Timeline(candidates_of(album, fits, worths), openings.size)
  Search { openings, timeline, fits, worths }
}

pub fn fill(album: Album, search: Search) -> Plan {
  claim plan.keeps_the_rules(album, result.placements)

  Album { photographs, layout, .. } = album
  arranged = search.timeline.arrangement()
  var placements = List<Placement?>()
  for at, chosen in shares.even_out(album, search.openings, search.fits, search.worths, arranged) {
    placements.push(match search.openings[at] {
      :locked(placement) => placement
      :open(_) => chosen.map(photograph => {
        (upload, size) = best_fit(photographs[photograph], layout.frames[at], layout.standard)
          else panic("a photograph is only offered frames that one of its copies fits")
        Placement(photograph, upload, size)
      })
    })
  }

  plan.checked(album, placements) else panic("the search proposed a plan that breaks a rule")
}

// Those that fit some frame, or would if they were larger.
fn candidates_of(album: Album, fits: [List<Fit>], worths: [Int]) -> List<Candidate> {
  var candidates = List<Candidate>()
  for photograph, in_frames in fits {
    if in_frames.all(it => it is :ruled_out) { continue }
    var hopes = List<Int>(), penalties = Map<Int, Int>()
    for frame, fit in in_frames {
      if fit is :too_small { hopes.push(frame) }
      if fit is :other_size { penalties[frame] = priority.other_size_penalty }
    }

    candidates.push(Candidate {
      photograph,
      year: album.photographs[photograph].details.year,
      worth: worths[photograph],
      fits: in_frames.map(it => it.prints()),
      hopes,
      penalties,
    })
  }

  candidates
}

// The frame's first size at which any copy prints well, and the sharpest of those that do.
fn best_fit(photograph: Photograph, frame: Frame, standard: Standard) -> (Upload, FrameSize)? {
  size = try photograph.size_in(frame, standard)
  sharpest = try photograph.copies
    .filter(it => standard.accepts(it.pixels, size))
    .max_by(it => printing.dpi_in(it.pixels, size))
  (sharpest, size)
}
