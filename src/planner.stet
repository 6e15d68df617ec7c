// Fills an album's frames. The search only proposes a plan, and plan.stet checks it.
import ./album { Album, Photograph, Upload }
import ./openings { Opening, openings_of }
import ./plan { Placement, Plan }
import ./printing { Frame, FrameSize, Standard }
import ./priority { Entrant, Turn }
import ./seating { Candidate }
import ./shares
import ./timeline { Timeline }

// What the plan and the advice about it both start from.
pub type Search {
  pub readonly openings: List<Opening>,
  pub readonly timeline: Timeline,
  candidates: List<Candidate>,
}

pub fn Search.new(album: Album) -> Search {
  openings = openings_of(album)
  candidates = candidates_of(album, openings)
  Search { timeline: Timeline(candidates, openings.size), openings, candidates }
}

pub fn fill(album: Album, search: Search) -> Plan {
  claim plan.keeps_the_rules(album, result.placements)

  Album { photographs, layout, .. } = album
  arranged = search.timeline.arrangement()
  var placements = List<Placement?>()
  for at, chosen in shares.even_out(album, search.openings, search.candidates, arranged) {
    placements.push(match search.openings[at] {
      :locked(placement) => placement
      :open(_) => chosen.map(photograph => {
        (upload, size) = best_fit(photographs[photograph], layout.frames[at], layout.standard)
          else panic("a photograph is only offered frames that one of its copies fits")
        Placement(photograph, upload, size)
      })
    })
  }

  plan.checked(album, placements) else panic("the search proposed a plan that breaks a rule")
}

// A candidate's id is its photograph's position in the album.
fn candidates_of(album: Album, openings: [Opening]) -> List<Candidate> {
  Album { photographs, layout, .. } = album
  sizes = layout.frames.map(it => it.sizes())
  var candidates = List<Candidate>()
  for id, photograph in photographs {
    if photograph.is_set_aside() { continue }
    if openings.any(it => it is :locked(placed) and placed.photograph == id) { continue }
    year = photograph.details.year
    var fits = List.filled(openings.size, false), hopes = List<Int>()
    var penalties = Map<Int, Int>()
    for at, offered in sizes {
      if not openings[at].admits(year) { continue }
      if offered.find_where(size => photograph.prints_at(size, layout.standard)) is some(choice) {
        fits[at] = true
        if choice > 0 { penalties[at] = priority.other_size_penalty }
      } else if offered.any(
        size => photograph.copies.any(it => layout.standard.suits_shape(it.pixels, size))
      ) {
        hopes.push(at)
      }
    }

    worth = priority.worth(photograph, Turn { in_branch: 0, overall: 0 })
    candidates.push(Candidate { id, year, worth, fits, hopes, penalties })
  }

  // A picture that can't be printed doesn't use up one of its branch's turns.
  printable = List.filled_by(candidates.size, at => at).filter(at => candidates[at].fits.has(true))
  entrants = printable.map(at => Entrant {
    photograph: candidates[at].id,
    has_main_size: candidates[at].fits.count(it => it) > candidates[at].penalties.size,
  })

  locked = openings.filter_map(it => if it is :locked(placed) { placed.photograph } else { none })
  for at, turn in priority.turns_of(album, entrants, locked) {
    edit candidate = candidates[printable[at]]
    candidate.worth = priority.worth(photographs[candidate.id], turn)
  }

  candidates
}

// The frame's first size at which any copy prints well, and the sharpest of those that do.
fn best_fit(photograph: Photograph, frame: Frame, standard: Standard) -> (Upload, FrameSize)? {
  size = try frame.sizes().first_where(it => photograph.prints_at(it, standard))
  sharpest = try photograph.copies
    .filter(it => standard.accepts(it.pixels, size))
    .max_by(it => printing.dpi_in(it.pixels, size))
  (sharpest, size)
}
