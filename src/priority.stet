// How much a booklet gains by each photograph. A filled frame counts for more than any number of
// favorites, a favorite for more than any number of main sizes, a main size for more than any
// amount of variety, and a branch's turn for more than the spread of the decades.
import ./album { Album, max_frames, max_uploads, Photograph }

// How many pictures came before this one, from its own branch and from all of them.
pub data Turn { in_branch: Int, overall: Int }

const branch_turn_cost = max_frames * max_uploads
const all_turns = max_frames * max_uploads * branch_turn_cost

// A photograph is worth this much less in a frame whose main size it can't take.
pub const other_size_penalty = all_turns

// Any more frames or favorites gain at least this much, and sizes and variety alone never do.
pub const real_gain = (max_frames + 1) * other_size_penalty

const favorite_worth = 2 * real_gain
const frame_worth = (max_frames + 1) * favorite_worth

pub fn worth(photograph: Photograph, turn: Turn) -> Int {
  require 0 <= turn.in_branch < max_uploads, 0 <= turn.overall < max_uploads
  claim result == total_worth(1, if photograph.is_favorite() { 1 } else { 0 }, 0, turn)

  delay = turn.in_branch * branch_turn_cost + turn.overall
  frame_worth + (if photograph.is_favorite() { favorite_worth } else { 0 }) - delay
}

spec fn total_worth(frames: Int, favorites: Int, other_sizes: Int, turns: Turn) -> Int {
  frames * frame_worth
    + favorites * favorite_worth
    - other_sizes * other_size_penalty
    - turns.in_branch * branch_turn_cost
    - turns.overall
}

// What a plan has placed: how many pictures, how many favorites, how many that aren't at their
// frame's main size, and the sums of their turns.
pub data Tally { frames: Int, favorites: Int, other_sizes: Int, turns: Turn }
  where 0 <= favorites <= frames <= max_frames
    and 0 <= other_sizes <= frames
    and 0 <= turns.in_branch <= frames * (max_uploads - 1)
    and 0 <= turns.overall <= frames * (max_uploads - 1)

spec fn Tally.worth(self) -> Int { total_worth(@frames, @favorites, @other_sizes, @turns) }

// The random albums are too small to show that the weights are far enough apart.
pub proof fn weights_keep_their_rank(one: Tally, other: Tally) {
  claim (one.frames > other.frames
      or (one.frames == other.frames and one.favorites > other.favorites))
    == (one.worth() >= other.worth() + real_gain)

  claim if one.frames == other.frames and one.favorites == other.favorites {
    (one.worth() > other.worth())
      == ((one.other_sizes, one.turns.in_branch, one.turns.overall)
        < (other.other_sizes, other.turns.in_branch, other.turns.overall))
  }
}

// A photograph that could be placed, by its position in the album, and whether any frame could
// print it at its main size.
pub data Entrant { photograph: Int, has_main_size: Bool }

// Those that are likelier to get a frame go first. Among them, the branch that has had the fewest
// turns goes next, so one that sends hundreds doesn't crowd out one that sends three. Then the
// decade decides. The `locked` photographs have had their turns already.
pub fn turns_of(album: Album, entrants: [Entrant], locked: [Size]) -> List<Turn> {
  branches = album.branch_numbers()
  years = album.photographs.map(it => it.details.year)
  first_decade = (years.min() else return []) / 10
  decades = years.map(year => year / 10 - first_decade)
  var per_branch = List.filled(branches.size, 0)
  var per_decade = List.filled(1 + (decades.max() else 0), 0)
  for id in locked {
    per_branch[branches[id]] += 1
    per_decade[decades[id]] += 1
  }

  tiers =
    entrants.map(it => (not album.photographs[it.photograph].is_favorite(), not it.has_main_size))
  var waiting = List.filled_by(entrants.size, at => at)
  var turns = List.filled(entrants.size, Turn { in_branch: 0, overall: 0 })
  for overall in 0..entrants.size {
    ranks = List.filled_by(per_decade.size, decade => decade_rank(per_decade, decade))
    next = waiting.find_min_by(at => {
      photograph = entrants[at].photograph
      (tiers[at], per_branch[branches[photograph]], ranks[decades[photograph]])
    }) else panic("there's a turn for each entrant")

    at = waiting.remove(next)
    id = entrants[at].photograph
    turns[at] = Turn { in_branch: per_branch[branches[id]], overall }
    per_branch[branches[id]] += 1
    per_decade[decades[id]] += 1
  }

  turns
}

// The least goes first: the decade that has had the fewest turns, then the farthest from any that
// has had more, and then the earliest.
fn decade_rank(per_decade: [Int], decade: Int) -> (Int, Int, Int) {
  var distance = per_decade.size
  for other, count in per_decade {
    if count > per_decade[decade] { distance = min(distance, (other - decade).abs()) }
  }

  (per_decade[decade], -distance, decade)
}
