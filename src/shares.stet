// Evens out the branches' shares of the frames. Turns alone don't, since a branch may have spent
// its turns on pictures that found no frame.
import ./album { Album }
import ./openings { Opening }
import ./seating { Candidate }

type Shares {
  album: read Album,
  branches: List<Int>,  // a number for each photograph's branch
  counts: List<Int>,    // by that number, how many frames the branch has
  chosen: List<Int?>,   // the photograph in each frame that isn't locked
}

// Gives a frame to an unused photograph, for as long as one from a branch with at least two fewer
// frames would do as well there. That ends, since each time the squares of the shares add up to
// less.
pub fn even_out(
  album: Album,
  openings: [Opening],
  candidates: [Candidate],
  take chosen: List<Int?>,
) -> List<Int?> {
  branches = album.branch_numbers()
  var counts = List.filled(branches.size, 0)
  for at, opening in openings {
    placed = if opening is :locked(lock) { lock.photograph } else { chosen[at] else continue }
    counts[branches[placed]] += 1
  }

  var shares = Shares { album, branches, counts, chosen }
  while shares.best_replacement(candidates) is some((at, id)) {
    holder = replace(edit shares.chosen[at], id) else panic("only a picture can be replaced")
    shares.counts[shares.branches[holder]] -= 1
    shares.counts[shares.branches[id]] += 1
  }

  shares.chosen
}

// A frame, and the photograph that should have it. The widest gap between two branches is closed
// first, and then the order of their turns decides.
fn Shares.best_replacement(self, candidates: [Candidate]) -> (Int, Int)? {
  var best: (Int, Int)? = none, best_gain = (0, 0)
  for at, slot in @chosen {
    holder = candidates.first_where(it => it.id == slot) else continue
    earliest = @years_of(@chosen[..at]).last()
    latest = @years_of(@chosen[at + 1..]).first()
    for rival in candidates {
      gap = @counts[@branches[holder.id]] - @counts[@branches[rival.id]]
      gain = (gap, rival.worth - holder.worth)
      if gap < 2 or gain <= best_gain or not rival.fits[at] { continue }
      is_in_order = (earliest else rival.year) <= rival.year <= (latest else rival.year)
      if is_in_order and @merit(rival, at) >= @merit(holder, at) and not @chosen.has(rival.id) {
        best = (at, rival.id)
        best_gain = gain
      }
    }
  }

  best
}

fn Shares.years_of(self, slots: [Int?]) -> List<Int> {
  slots.filter_map(slot => Int(@album.photographs[try slot].details.year))
}

// What ranks above a branch's share: being a favorite, and then having the frame's main size.
fn Shares.merit(self, candidate: Candidate, at: Int) -> (Bool, Bool) {
  (@album.photographs[candidate.id].is_favorite(), not candidate.penalties.has(at))
}
