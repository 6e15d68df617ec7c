// Finds the most valuable way to fill a row of frames so that the years never go backward. It
// knows nothing of pixels, favorites or locks.
//
// Each year gets a run of neighboring frames, which may be empty. seating.stet finds what a year
// is worth in a run, and this module tries every way of dividing the frames into runs.
import ./seating { Candidate, Cohort, Seating }

pub type Timeline {
  frame_count: Size,
  cohorts: List<Cohort>,  // from the earliest year on

  // best_from[c][f] is the most that the cohorts from c on are worth in the frames from f on.
  best_from: List<List<Int>>,
}

pub fn Timeline.new(candidates: [Candidate], frame_count: Size) -> Timeline {
  require candidates.all(it => it.fits.size == frame_count)

  by_year = candidates.sorted_by(it => it.year)
  var cohorts = List<Cohort>()
  for same_year in by_year.chunks_by(it => it.year) { cohorts.push(Cohort(same_year, frame_count)) }

  var best_from = List.filled(cohorts.size + 1, List.filled(frame_count + 1, 0))
  for at, cohort in reverse cohorts {
    for start in 0..frame_count {
      var run = Seating(cohort, start), best = best_from[at + 1][start]
      while run.end() < frame_count {
        run.grow()
        best = max(best, run.worth + best_from[at + 1][run.end()])
      }

      best_from[at][start] = best
    }
  }

  Timeline { frame_count, cohorts, best_from }
}

// The id of the candidate in each frame. Each run is as short as it can be, so that empty frames
// tend to come last.
pub fn Timeline.arrangement(self) -> List<Int?> {
  var ids = List<Int?>()
  for at, cohort in @cohorts {
    var run = Seating(cohort, ids.size)
    while run.worth + @best_from[at + 1][run.end()] < @best_from[at][run.start] { run.grow() }
    ids.append(run.ids())
  }

  ids.grow_to(@frame_count, none)
  ids
}
