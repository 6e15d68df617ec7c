// Seats the candidates of one year in a run of frames. They may go in any order, so this is a
// matching, and it's kept as valuable as it can be while the run grows a frame at a time.

// A photograph that wants a frame. `fits` has an item for each frame, and `hopes` lists the other
// frames that a larger copy would fit.
pub data Candidate { id: Int, year: Int, worth: Int, fits: List<Bool>, hopes: List<Int> = [] }
  where worth > 0

// The candidates of one year, from the worthiest down. Below, a member is a position in that list.
pub type Cohort {
  pub readonly members: List<Candidate>,
  takers: List<List<Int>>,  // for each frame, the members who fit it, in order
}

pub fn Cohort.new(candidates: [Candidate], frame_count: Size) -> Cohort {
  members = candidates.sorted_by(it => -it.worth)
  var takers = List.filled(frame_count, List<Int>())
  for member, candidate in members {
    for frame, fits in candidate.fits {
      if fits { takers[frame].push(member) }
    }
  }

  Cohort { members, takers }
}

pub type Seating {
  cohort: read Cohort,
  pub readonly start: Int,  // the run's first frame
  holders: List<Int?>,      // for each frame of the run so far, the member in it
  seats: List<Int?>,        // for each member, their position in the run
  pub readonly worth: Int,
}

pub fn Seating.new(cohort: read Cohort, start: Int) -> Seating {
  Seating { cohort, start, holders: [], seats: List.filled(cohort.members.size, none), worth: 0 }
}

// The frame after the run's last.
pub fn Seating.end(self) -> Int { @start + @holders.size }

// The id of the candidate in each frame of the run.
pub fn Seating.ids(self) -> List<Int?> {
  @holders.map(holder => holder.map(member => @cohort.members[member].id))
}

// Adds the next frame. Nobody who has a seat loses it, but they may move along to make room for
// the worthiest member who can be let in that way.
pub fn Seating.grow(edit self) {
  added = @holders.size
  @holders.push(none)

  // These are the seats that can be vacated, each with the seat that its holder would move to.
  var reached: List<Int> = [added], moves_to = List<Int?>.filled(added + 1, none)
  var newcomer = @seats.size, entry: Int? = none, searched = 0
  while searched < reached.size {
    seat = reached[searched]
    searched += 1
    for member in @cohort.takers[@start + seat] {
      // Moving a member can't let in a worthier one, who would have had their seat already.
      if member >= newcomer { break }
      match @seats[member] {
        none => {
          newcomer = member
          entry = seat
        }
        some(held) => if moves_to[held] is none {
          moves_to[held] = seat
          reached.push(held)
        }
      }
    }
  }

  var target = entry else return, mover = newcomer
  @worth += @cohort.members[newcomer].worth
  loop {
    @seats[mover] = target
    mover = replace(edit @holders[target], mover) else return
    target = moves_to[target] else panic("a held seat was reached from another")
  }
}

// Reports each member and frame among their hopes that would, if they fitted it, add at least
// `min_gain` to what the run is worth.
//
// Moving a member there starts two chains of moves: one makes room, and the other fills the seat
// that they leave. If the chains crossed, together they couldn't gain anything, or the seating
// wouldn't be the best. So each can be valued alone.
pub fn Seating.each_gainful_hope(self, min_gain: Int, report: fn(Int, Int)) {
  require min_gain > 0

  costs = @costs_of_vacating()
  cheapest = costs.min() else return
  if @cohort.members.all(it => it.hopes.is_empty() or it.worth - cheapest < min_gain) { return }

  refills = @gains_of_refilling()
  for member, candidate in @cohort.members {
    gain = if @seats[member] is some(seat) { refills[seat] } else { candidate.worth }
    if gain - cheapest < min_gain { continue }
    for frame in candidate.hopes {
      if costs.get(frame - @start) is some(cost) and gain - cost >= min_gain {
        report(member, frame)
      }
    }
  }
}

// For each seat, the least worth that's lost by giving it to an outsider. Its holder may move on,
// until someone reaches an empty seat or drops out.
fn Seating.costs_of_vacating(self) -> List<Int> {
  var costs = @holders.map(holder => holder.map(member => @cohort.members[member].worth) else 0)
  for source in List.filled_by(costs.size, seat => seat).sorted_by(seat => costs[seat]) {
    var pending: List<Int> = [source]
    while pending.pop() is some(seat) {
      for member in @cohort.takers[@start + seat] {
        // Whoever comes after a member with no seat is cheaper to drop than to move here.
        held = @seats[member] else break
        if costs[held] <= costs[seat] { continue }
        costs[held] = costs[seat]
        pending.push(held)
      }
    }
  }

  costs
}

// For each seat, the worth of the best member who could be let in if its holder left.
fn Seating.gains_of_refilling(self) -> List<Int> {
  var gains = List.filled(@holders.size, 0), movers = List<Int>()
  var unreached = List.filled_by(@holders.size, seat => seat)
  for newcomer, candidate in @cohort.members {
    if unreached.is_empty() { break }
    if @seats[newcomer] is none { movers.push(newcomer) }
    while movers.pop() is some(mover) {
      fits = @cohort.members[mover].fits
      for at in reverse 0..unreached.size {
        if not fits[@start + unreached[at]] { continue }
        seat = unreached.swap_remove(at)
        gains[seat] = candidate.worth
        if @holders[seat] is some(holder) { movers.push(holder) }
      }
    }
  }

  gains
}
