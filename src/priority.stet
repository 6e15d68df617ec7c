// How much a booklet gains by each photograph. A filled frame counts for more than any number of
// favorites, a favorite for more than any number of main sizes, and a main size for more than any
// amount of variety.
import ./album { Details, max_frames, max_uploads, Photograph }

const all_turns = max_frames * max_uploads

// A photograph is worth this much less in a frame whose main size it can't take.
pub const other_size_penalty = all_turns

// Any more frames or favorites gain at least this much, and sizes and variety alone never do.
pub const real_gain = (max_frames + 1) * other_size_penalty

const favorite_worth = 2 * real_gain
const frame_worth = (max_frames + 1) * favorite_worth

pub fn worth(photograph: Photograph, turn: Int) -> Int {
  require 0 <= turn < max_uploads
  claim result == total_worth(1, if photograph.details.is_favorite { 1 } else { 0 }, 0, turn)

  frame_worth + (if photograph.details.is_favorite { favorite_worth } else { 0 }) - turn
}

spec fn total_worth(frames: Int, favorites: Int, other_sizes: Int, turns: Int) -> Int {
  frames * frame_worth + favorites * favorite_worth - other_sizes * other_size_penalty - turns
}

// What a plan has placed: how many pictures, how many favorites, how many that aren't at their
// frame's main size, and the sum of their turns.
pub data Tally { frames: Int, favorites: Int, other_sizes: Int, turns: Int }
  where 0 <= favorites <= frames <= max_frames
    and 0 <= other_sizes <= frames
    and 0 <= turns <= frames * (max_uploads - 1)

spec fn Tally.worth(self) -> Int { total_worth(@frames, @favorites, @other_sizes, @turns) }

// The random albums are too small to show that the weights are far enough apart.
pub proof fn weights_keep_their_rank(one: Tally, other: Tally) {
  claim (one.frames > other.frames
      or (one.frames == other.frames and one.favorites > other.favorites))
    == (one.worth() >= other.worth() + real_gain)

  claim if one.frames == other.frames and one.favorites == other.favorites {
    (one.worth() > other.worth())
      == (one.other_sizes < other.other_sizes
        or (one.other_sizes == other.other_sizes and one.turns < other.turns))
  }
}

// A photograph that could be placed, and whether any frame could print it at its main size.
pub data Entrant { details: Details, has_main_size: Bool }

// Those that are likelier to get a frame come first.
fn Entrant.tier(self) -> (Bool, Bool) { (not @details.is_favorite, not @has_main_size) }

// Each entrant's place in its branch's queue. Every queue starts after the branch's locked
// pictures, so a branch that sends hundreds doesn't crowd out one that sends three. Each tier of a
// queue has one picture from each decade, then a second from each, and so on.
pub fn turns_of(entrants: [Entrant], locked: [Details]) -> List<Int> {
  branches = entrants.map(it => it.details.branch_key())
  var queue = List.filled_by(entrants.size, at => at)
  queue.sort_by(at => entrants[at].tier())

  var rounds = List.filled(entrants.size, 0), per_decade = Map<(Text, Int), Int>()
  for at in queue {
    edit seen = per_decade.get_or_insert((branches[at], entrants[at].details.year / 10), 0)
    rounds[at] = seen
    seen += 1
  }

  queue.sort_by(at => (entrants[at].tier(), rounds[at]))
  var turns = List.filled(entrants.size, 0), per_branch = Map<Text, Int>()
  for details in locked { per_branch.increment(details.branch_key()) }
  for at in queue {
    edit taken = per_branch.get_or_insert(branches[at], 0)
    turns[at] = taken
    taken += 1
  }

  turns
}
