// Fills an album's frames. The search only proposes a plan, and plan.stet checks it.
import ./album { Album, Photograph, Upload }
import ./openings { Opening, openings_of }
import ./plan { Placement, Plan }
import ./printing { Frame, Standard }
import ./priority
import ./seating { Candidate }
import ./timeline { Timeline }

pub fn fill(album: Album) -> Plan {
  claim plan.keeps_the_rules(album, result.placements)

  Album { photographs, layout, .. } = album
  openings = openings_of(album)
  var placements = List<Placement?>()
  for at, chosen in timeline_for(album, openings).arrangement() {
    frame = layout.frames[at]
    placements.push(match openings[at] {
      :locked(placement) => placement
      :open(_) => chosen.map(photograph => {
        upload = best_copy(photographs[photograph], frame, layout.standard)
          else panic("a photograph is only offered frames that one of its copies fits")
        Placement(photograph, upload, frame)
      })
    })
  }

  plan.checked(album, placements) else panic("the search proposed a plan that breaks a rule")
}

// A candidate's id is its photograph's position in the album.
fn timeline_for(album: Album, openings: [Opening]) -> Timeline {
  Album { photographs, layout, .. } = album
  var candidates = List<Candidate>()
  for id, photograph in photographs {
    if openings.any(it => it is :locked(placed) and placed.photograph == id) { continue }
    year = photograph.details.year
    fits = List.filled_by(openings.size, at => {
      openings[at].admits(year)
        and photograph.copies.any(it => layout.standard.accepts(it.pixels, layout.frames[at]))
    })

    candidates.push(Candidate { id, year, worth: 1, fits })
  }

  // A picture that can't be printed doesn't use up one of its branch's turns.
  candidates.retain(it => it.fits.has(true))
  for at, worth in priority.worths(candidates.map(it => photographs[it.id])) {
    candidates[at].worth = worth
  }

  Timeline(candidates, layout.frames.size)
}

// The sharpest of the copies that print well in the frame.
fn best_copy(photograph: Photograph, frame: Frame, standard: Standard) -> Upload? {
  photograph.copies
    .filter(it => standard.accepts(it.pixels, frame))
    .max_by(it => printing.dpi_in(it.pixels, frame))
}
