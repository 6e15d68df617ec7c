// Fills an album's frames. The search only proposes a plan, and plan.stet checks it.
import ./album { Album, Photograph, Upload }
import ./openings { Opening, openings_of }
import ./plan { Placement, Plan }
import ./printing { FrameSize, Standard }
import ./priority
import ./seating { Candidate }
import ./timeline { Timeline }

// What the plan and the advice about it both start from.
pub type Search { pub readonly openings: List<Opening>, pub readonly timeline: Timeline }

pub fn Search.new(album: Album) -> Search {
  openings = openings_of(album)
  Search { timeline: Timeline(candidates_of(album, openings), openings.size), openings }
}

pub fn fill(album: Album, search: Search) -> Plan {
  claim plan.keeps_the_rules(album, result.placements)

  Album { photographs, layout, .. } = album
  var placements = List<Placement?>()
  for at, chosen in search.timeline.arrangement() {
    size = layout.frames[at].main_size()
    placements.push(match search.openings[at] {
      :locked(placement) => placement
      :open(_) => chosen.map(photograph => {
        upload = best_copy(photographs[photograph], size, layout.standard)
          else panic("a photograph is only offered frames that one of its copies fits")
        Placement(photograph, upload, size)
      })
    })
  }

  plan.checked(album, placements) else panic("the search proposed a plan that breaks a rule")
}

// A candidate's id is its photograph's position in the album.
fn candidates_of(album: Album, openings: [Opening]) -> List<Candidate> {
  Album { photographs, layout, .. } = album
  var candidates = List<Candidate>()
  for id, photograph in photographs {
    if openings.any(it => it is :locked(placed) and placed.photograph == id) { continue }
    year = photograph.details.year
    var fits = List.filled(openings.size, false), hopes = List<Int>()
    for at, frame in layout.frames {
      if not openings[at].admits(year) { continue }
      if photograph.copies.any(it => layout.standard.accepts(it.pixels, frame.main_size())) {
        fits[at] = true
      } else if photograph.copies.any(
        it => layout.standard.suits_shape(it.pixels, frame.main_size())
      ) {
        hopes.push(at)
      }
    }

    candidates.push(Candidate { id, year, worth: priority.worth(photograph, 0), fits, hopes })
  }

  // A picture that can't be printed doesn't use up one of its branch's turns.
  printable = List.filled_by(candidates.size, at => at).filter(at => candidates[at].fits.has(true))
  queued = printable.map(at => photographs[candidates[at].id])
  for at, turn in priority.turns_of(queued) {
    candidates[printable[at]].worth = priority.worth(queued[at], turn)
  }

  candidates
}

// The sharpest of the copies that print well at this size.
fn best_copy(photograph: Photograph, size: FrameSize, standard: Standard) -> Upload? {
  photograph.copies
    .filter(it => standard.accepts(it.pixels, size))
    .max_by(it => printing.dpi_in(it.pixels, size))
}
