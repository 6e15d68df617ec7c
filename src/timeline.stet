// Finds the most valuable way to fill a row of frames so that the years never go backward. It
// knows nothing of pixels, favorites or locks.
//
// Each year gets a run of neighboring frames, which may be empty. seating.stet finds what a year
// is worth in a run, and this module tries every way of dividing the frames into runs.
import ./seating { Candidate, Cohort, Seating }

pub type Timeline {
  frame_count: Size,
  cohorts: List<Cohort>,  // from the earliest year on

  // best_from[c][f] is the most that the cohorts from c on are worth in the frames from f on.
  best_from: List<List<Int>>,
}

pub fn Timeline.new(candidates: [Candidate], frame_count: Size) -> Timeline {
  require candidates.all(it => it.fits.size == frame_count)

  by_year = candidates.sorted_by(it => it.year)
  var cohorts = List<Cohort>()
  for same_year in by_year.chunks_by(it => it.year) { cohorts.push(Cohort(same_year, frame_count)) }

  var best_from = List.filled(cohorts.size + 1, List.filled(frame_count + 1, 0))
  for at, cohort in reverse cohorts {
    for start in 0..frame_count {
      var run = Seating(cohort, start), best = best_from[at + 1][start]
      while run.end() < frame_count {
        run.grow()
        best = max(best, run.worth + best_from[at + 1][run.end()])
      }

      best_from[at][start] = best
    }
  }

  Timeline { frame_count, cohorts, best_from }
}

// The photograph in each frame. Each run is as short as it can be, so that empty frames tend to
// come last.
pub fn Timeline.arrangement(self) -> List<Int?> {
  var chosen = List<Int?>()
  for at, cohort in @cohorts {
    var run = Seating(cohort, chosen.size)
    while run.worth + @best_from[at + 1][run.end()] < @best_from[at][run.start] { run.grow() }
    chosen.append(run.photographs())
  }

  chosen.grow_to(@frame_count, none)
  chosen
}

// For each photograph, those of its hopes that would each, by itself, let an arrangement be
// worth at least `min_gain` more than the best one is. This is exact, and much faster than
// arranging everything again for each hope. Both arrangements are valued without penalties.
pub fn Timeline.gainful_hopes(self, min_gain: Int) -> Map<Int, List<Int>> {
  require min_gain > 0

  if @cohorts.all(cohort => cohort.members.all(it => it.penalties.is_empty())) {
    return @hopes_without_penalties(min_gain)
  }

  plain =
    @cohorts.flat_map(cohort => cohort.members.map(it => Candidate { ..it, penalties: Map() }))
  Timeline(plain, @frame_count).hopes_without_penalties(min_gain)
}

fn Timeline.hopes_without_penalties(self, min_gain: Int) -> Map<Int, List<Int>> {
  target = @best_from[0][0] + min_gain
  var found = Map<Int, List<Int>>()

  // best_before[f] is the most that the cohorts so far are worth in the frames before f.
  var best_before = List.filled(@frame_count + 1, 0)
  for at, cohort in @cohorts {
    var best_through = copy best_before
    var vain = cohort.members.map(it => it.hopes)  // those not yet found to gain enough
    for start in 0..@frame_count {
      var run = Seating(cohort, start)
      while run.end() < @frame_count {
        run.grow()
        so_far = best_before[start] + run.worth
        best_through[run.end()] = max(best_through[run.end()], so_far)
        shortfall = target - so_far - @best_from[at + 1][run.end()]
        run.remove_gainful(edit vain, shortfall)
      }
    }

    for member, candidate in cohort.members {
      frames = candidate.hopes.filter(frame => not vain[member].has(frame))
      if not frames.is_empty() { found[candidate.photograph] = frames }
    }

    best_before = best_through
  }

  found
}
