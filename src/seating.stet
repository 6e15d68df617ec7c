// Seats the candidates of one year in a run of frames. They may go in any order, so this is a
// matching, and it's kept as valuable as it can be while the run grows a frame at a time.

// A photograph that wants a frame. `fits` has an item for each frame, and `hopes` lists the other
// frames that a larger copy would fit. `penalties` says how much less it's worth in some frames.
pub data Candidate {
  photograph: Int,  // its position in the album
  year: Int,
  worth: Int,
  fits: List<Bool>,
  hopes: List<Int> = [],
  penalties: Map<Int, Int> = Map(),
} where worth > 0

// A member, and what they're worth in a frame that they fit.
data Taker { member: Int, worth: Int }

// The candidates of one year, from the worthiest down. Below, a member is a position in that list.
pub type Cohort {
  pub readonly members: List<Candidate>,
  takers: List<List<Taker>>,  // for each frame, from the worthiest there down
}

pub fn Cohort.new(candidates: [Candidate], frame_count: Size) -> Cohort {
  members = candidates.sorted_by(it => -it.worth)
  var takers = List.filled(frame_count, List<Taker>())
  for member, candidate in members {
    for frame, fits in candidate.fits {
      if not fits { continue }
      worth = candidate.worth - (candidate.penalties.get(frame) else 0)
      takers[frame].push(Taker { member, worth })
    }
  }

  for edit in_frame in takers { in_frame.sort_by(it => -it.worth) }
  Cohort { members, takers }
}

pub type Seating {
  cohort: read Cohort,
  pub readonly start: Int,  // the run's first frame
  holders: List<Taker?>,    // for each frame of the run so far, who is in it
  seats: List<Int?>,        // for each member, their position in the run
  pub readonly worth: Int,
}

pub fn Seating.new(cohort: read Cohort, start: Int) -> Seating {
  Seating { cohort, start, holders: [], seats: List.filled(cohort.members.size, none), worth: 0 }
}

// The frame after the run's last.
pub fn Seating.end(self) -> Int { @start + @holders.size }

// The photograph in each frame of the run.
pub fn Seating.photographs(self) -> List<Int?> {
  @holders.map(holder => holder.map(it => @cohort.members[it.member].photograph))
}

// One step in a chain of moves, which starts at a new frame.
data Move { taker: Taker, seat: Int }

// Adds the next frame, by the chain of moves that gains the most. Nobody who has a seat loses it,
// but they may move along, to let in a newcomer or to be worth more in their new seats.
pub fn Seating.grow(edit self) {
  added = @holders.size
  @holders.push(none)

  // For each seat that can be vacated, where its holder would move to, and what the chain gains up
  // to there, before counting the seat that they leave.
  var departures = List<Move?>.filled(added + 1, none), bids = List.filled(added + 1, 0)
  var last: Move? = none, best_gain = 0, newcomer = 0

  // A seat is searched again if a better chain reaches it. That ends, since the seating is the best
  // so far, and so no circle of moves gains anything.
  var reached: List<Int> = [added], searched = 0
  while searched < reached.size {
    seat = reached[searched]
    searched += 1
    so_far = bids[seat] - @worth_at(seat)
    if so_far > best_gain {
      last = departures[seat]
      best_gain = so_far
    }

    for taker in @cohort.takers[@start + seat] {
      // No chain gains more than its bid, since refilling a seat can't gain more than its holder
      // was worth there. Of newcomers who gain as much, the first is let in.
      bid = so_far + taker.worth
      if bid < best_gain or (bid == best_gain and taker.member >= newcomer) { break }
      held = @seats[taker.member] else {
        last = Move { taker, seat }
        best_gain = bid
        newcomer = taker.member
        break
      }

      if bid <= bids[held] { continue }
      if departures[held] is none or not reached[searched..].has(held) { reached.push(held) }
      departures[held] = Move { taker, seat }
      bids[held] = bid
    }
  }

  var step = last else return
  @worth += best_gain
  if @seats[step.taker.member] is some(left) { @holders[left] = none }
  loop {
    @seats[step.taker.member] = step.seat
    @holders[step.seat] = step.taker
    step = departures[step.seat] else return
  }
}

fn Seating.worth_at(self, seat: Int) -> Int { @holders[seat]?.worth else 0 }

// `hopes` has a list of frames for each member. This removes each frame that would, if they fitted
// it, add at least `min_gain` to what the run is worth. No member may have a penalty.
//
// Moving a member there starts two chains of moves: one makes room, and the other fills the seat
// that they leave. If the chains crossed, together they couldn't gain anything, or the seating
// wouldn't be the best. So each can be valued alone.
pub fn Seating.remove_gainful(self, edit hopes: [List<Int>], min_gain: Int) {
  require min_gain > 0

  // Nobody gains more than they're worth, which rules out most runs before any chain is valued.
  first = hopes.find_where(it => not it.is_empty()) else return
  most = @cohort.members[first].worth
  if most < min_gain { return }

  costs = @costs_of_vacating()
  cheapest = costs.min() else return
  if most - cheapest < min_gain { return }

  refills = @gains_of_refilling()
  for member, candidate in @cohort.members {
    gain = if @seats[member] is some(seat) { refills[seat] } else { candidate.worth }
    if gain - cheapest < min_gain { continue }
    hopes[member].retain(frame => gain - (costs.get(frame - @start) else return true) < min_gain)
  }
}

// For each seat, the least worth that's lost by giving it to an outsider. Its holder may move on,
// until someone reaches an empty seat or drops out.
fn Seating.costs_of_vacating(self) -> List<Int> {
  var costs = @holders.map(holder => holder?.worth else 0)
  for source in List.filled_by(costs.size, seat => seat).sorted_by(seat => costs[seat]) {
    var pending: List<Int> = [source]
    while pending.pop() is some(seat) {
      for taker in @cohort.takers[@start + seat] {
        // Whoever comes after a member with no seat is cheaper to drop than to move here.
        held = @seats[taker.member] else break
        if costs[held] <= costs[seat] { continue }
        costs[held] = costs[seat]
        pending.push(held)
      }
    }
  }

  costs
}

// For each seat, the worth of the best member who could be let in if its holder left.
fn Seating.gains_of_refilling(self) -> List<Int> {
  var gains = List.filled(@holders.size, 0), movers = List<Int>()
  var unreached = List.filled_by(@holders.size, seat => seat)
  for newcomer, candidate in @cohort.members {
    if unreached.is_empty() { break }
    if @seats[newcomer] is none { movers.push(newcomer) }
    while movers.pop() is some(mover) {
      fits = @cohort.members[mover].fits
      for at in reverse 0..unreached.size {
        if not fits[@start + unreached[at]] { continue }
        seat = unreached.swap_remove(at)
        gains[seat] = candidate.worth
        if @holders[seat] is some(holder) { movers.push(holder.member) }
      }
    }
  }

  gains
}
