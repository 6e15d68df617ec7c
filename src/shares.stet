// Evens out the branches' shares of the frames. Turns alone don't, since a branch may have spent
// its turns on pictures that found no frame.
import ./album { Album }
import ./fits { Fit }
import ./openings { Opening }

// Here a photograph is a position in the album.
type Shares {
  album: read Album,
  fits: [List<Fit>],
  worths: [Int],
  branches: List<Int>,  // a number for each photograph's branch
  counts: List<Int>,    // by that number, how many frames the branch has
  chosen: List<Int?>,   // the photograph in each frame that isn't locked
}

// Gives a frame to an unused photograph, for as long as one from a branch with at least two fewer
// frames would do as well there. That ends, since each time the squares of the shares add up to
// less.
pub fn even_out(
  album: Album,
  openings: [Opening],
  fits: [List<Fit>],
  worths: [Int],
  take chosen: List<Int?>,
) -> List<Int?> {
  branches = album.branch_numbers()
  var counts = List.filled(branches.size, 0)
  for at, opening in openings {
    placed = if opening is :locked(lock) { lock.photograph } else { chosen[at] else continue }
    counts[branches[placed]] += 1
  }

  var shares = Shares { album, fits, worths, branches, counts, chosen }
  while shares.best_replacement() is some((at, rival)) {
    holder = replace(edit shares.chosen[at], rival) else panic("only a picture can be replaced")
    shares.counts[shares.branches[holder]] -= 1
    shares.counts[shares.branches[rival]] += 1
  }

  shares.chosen
}

// A frame, and the photograph that should have it. The widest gap between two branches is closed
// first, and then the order of their turns decides.
fn Shares.best_replacement(self) -> (Int, Int)? {
  var best: (Int, Int)? = none, best_gain = (0, 0)
  for at, slot in @chosen {
    holder = slot else continue
    to_match = @merit(holder, at)
    earliest = @years_of(@chosen[..at]).last()
    latest = @years_of(@chosen[at + 1..]).first()
    for rival, branch in @branches {
      gap = @counts[@branches[holder]] - @counts[branch]
      gain = (gap, @worths[rival] - @worths[holder])
      if gap < 2 or gain <= best_gain or not @fits[rival][at].prints() { continue }
      year = @album.photographs[rival].details.year
      is_in_order = (earliest else year) <= year <= (latest else year)
      if is_in_order and @merit(rival, at) >= to_match and not @chosen.has(rival) {
        best = (at, rival)
        best_gain = gain
      }
    }
  }

  best
}

fn Shares.years_of(self, slots: [Int?]) -> List<Int> {
  slots.filter_map(slot => Int(@album.photographs[try slot].details.year))
}

// What ranks above a branch's share: being a favorite, and then having the frame's main size.
fn Shares.merit(self, photograph: Int, at: Int) -> (Bool, Bool) {
  (@album.photographs[photograph].is_favorite(), @fits[photograph][at] is :main_size)
}
