// How much a booklet gains by each photograph. A filled frame counts for more than any number of
// favorites, a favorite for more than any number of main sizes, a main size for more than any
// amount of variety, and a branch's turn for more than the spread of the decades.
import ./album { Album, max_frames, max_uploads, Photograph }
import ./fits { Fit }

// How many pictures came before this one, from its own branch and from all of them.
pub data Turn { in_branch: Int, overall: Int }

const branch_turn_cost = max_frames * max_uploads
const all_turns = max_frames * max_uploads * branch_turn_cost

// A photograph is worth this much less in a frame whose main size it can't take.
pub const other_size_penalty = all_turns

// Any more frames or favorites gain at least this much, and sizes and variety alone never do.
pub const real_gain = (max_frames + 1) * other_size_penalty

const favorite_worth = 2 * real_gain
const frame_worth = (max_frames + 1) * favorite_worth

// What each photograph is worth in a frame whose main size it takes. `locked` has positions in the
// album, and `fits` has a list for each.
pub fn worths_of(album: Album, fits: [List<Fit>], locked: [Size]) -> List<Int> {
  turns = turns_of(album, fits, locked)
  List.filled_by(turns.size, at => worth(album.photographs[at], turns[at]))
}

// A photograph that has no turn loses nothing by waiting for one.
fn worth(photograph: Photograph, turn: Turn?) -> Int {
  require if turn is some(taken) {
    0 <= taken.in_branch < max_uploads and 0 <= taken.overall < max_uploads
  }

  claim result == total_worth(1, if photograph.is_favorite() { 1 } else { 0 }, 0, turn
    else Turn { in_branch: 0, overall: 0 })

  delay = if turn is some(taken) { taken.in_branch * branch_turn_cost + taken.overall } else { 0 }
  frame_worth + (if photograph.is_favorite() { favorite_worth } else { 0 }) - delay
}

spec fn total_worth(frames: Int, favorites: Int, other_sizes: Int, turns: Turn) -> Int {
  frames * frame_worth
    + favorites * favorite_worth
    - other_sizes * other_size_penalty
    - turns.in_branch * branch_turn_cost
    - turns.overall
}

// What a plan has placed: how many pictures, how many favorites, how many that aren't at their
// frame's main size, and the sums of their turns.
pub data Tally { frames: Int, favorites: Int, other_sizes: Int, turns: Turn }
  where 0 <= favorites <= frames <= max_frames
    and 0 <= other_sizes <= frames
    and 0 <= turns.in_branch <= frames * (max_uploads - 1)
    and 0 <= turns.overall <= frames * (max_uploads - 1)

spec fn Tally.worth(self) -> Int { total_worth(@frames, @favorites, @other_sizes, @turns) }

// The random albums are too small to show that the weights are far enough apart.
pub proof fn weights_keep_their_rank(one: Tally, other: Tally) {
  claim (one.frames > other.frames
      or (one.frames == other.frames and one.favorites > other.favorites))
    == (one.worth() >= other.worth() + real_gain)

  claim if one.frames == other.frames and one.favorites == other.favorites {
    (one.worth() > other.worth())
      == ((one.other_sizes, one.turns.in_branch, one.turns.overall)
        < (other.other_sizes, other.turns.in_branch, other.turns.overall))
  }
}

// Those that are likelier to get a frame go first. Among them, the branch that has had the fewest
// turns goes next, so one that sends hundreds doesn't crowd out one that sends three. Then the
// decade decides. The `locked` photographs have had their turns already, and one that prints in no
// frame has none, so that it doesn't use up one of its branch's.
fn turns_of(album: Album, fits: [List<Fit>], locked: [Size]) -> List<Turn?> {
  branches = album.branch_numbers()
  years = album.photographs.map(it => it.details.year)
  first_decade = (years.min() else return []) / 10
  decades = years.map(year => year / 10 - first_decade)
  var per_branch = List.filled(branches.size, 0)
  var per_decade = List.filled(1 + (decades.max() else 0), 0)
  for photograph in locked {
    per_branch[branches[photograph]] += 1
    per_decade[decades[photograph]] += 1
  }

  tiers = List.filled_by(
    fits.size,
    at => (not album.photographs[at].is_favorite(), not fits[at].has(:main_size)),
  )
  var waiting = List.filled_by(fits.size, at => at).filter(at => fits[at].any(it => it.prints()))
  var turns = List<Turn?>.filled(fits.size, none), overall = 0
  while not waiting.is_empty() {
    ranks = List.filled_by(per_decade.size, decade => decade_rank(per_decade, decade))
    next = waiting.find_min_by(at => (tiers[at], per_branch[branches[at]], ranks[decades[at]]))
      else panic("a photograph is waiting")

    photograph = waiting.remove(next)
    turns[photograph] = Turn { in_branch: per_branch[branches[photograph]], overall }
    per_branch[branches[photograph]] += 1
    per_decade[decades[photograph]] += 1
    overall += 1
  }

  turns
}

// The least goes first: the decade that has had the fewest turns, then the farthest from any that
// has had more, and then the earliest.
fn decade_rank(per_decade: [Int], decade: Int) -> (Int, Int, Int) {
  var distance = per_decade.size
  for other, count in per_decade {
    if count > per_decade[decade] { distance = min(distance, (other - decade).abs()) }
  }

  (per_decade[decade], -distance, decade)
}
