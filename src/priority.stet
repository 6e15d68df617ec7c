// How much a booklet gains by each photograph. A filled frame counts for more than any number of
// favorites, and a favorite for more than any amount of variety.
import unicode
import ./album { max_frames, max_uploads, Photograph }

const all_turns = max_frames * max_uploads
const favorite_worth = 2 * all_turns
const frame_worth = (max_frames + 1) * favorite_worth

// Any more frames or favorites gain at least this much, and variety alone never does.
pub const real_gain = all_turns

pub fn worth(photograph: Photograph, turn: Int) -> Int {
  require 0 <= turn < max_uploads
  claim result == total_worth(1, if photograph.details.is_favorite { 1 } else { 0 }, turn)

  frame_worth + (if photograph.details.is_favorite { favorite_worth } else { 0 }) - turn
}

spec fn total_worth(frames: Int, favorites: Int, turns: Int) -> Int {
  frames * frame_worth + favorites * favorite_worth - turns
}

// What a plan has placed: how many pictures, how many favorites, and the sum of their turns.
pub data Tally { frames: Int, favorites: Int, turns: Int }
  where 0 <= favorites <= frames <= max_frames and 0 <= turns <= frames * (max_uploads - 1)

// The random albums are too small to show that the weights are far enough apart.
pub proof fn weights_keep_their_rank(one: Tally, other: Tally) {
  claim (one.frames > other.frames
      or (one.frames == other.frames and one.favorites > other.favorites))
    == (total_worth(one.frames, one.favorites, one.turns)
      >= total_worth(other.frames, other.favorites, other.turns) + real_gain)
}

// Each photograph's place in its branch's queue. Every queue starts at 0, so a branch that sends
// hundreds doesn't crowd out one that sends three. A queue has the branch's favorites, then one
// picture from each decade, then a second from each, and so on.
pub fn turns_of(photographs: [Photograph]) -> List<Int> {
  branches = photographs.map(it => unicode.name_key(it.details.branch))
  var queue = List.filled_by(photographs.size, at => at)
  queue.sort_by(at => not photographs[at].details.is_favorite)

  var rounds = List.filled(photographs.size, 0), per_decade = Map<(Text, Int), Int>()
  for at in queue {
    edit seen = per_decade.get_or_insert((branches[at], photographs[at].details.year / 10), 0)
    rounds[at] = seen
    seen += 1
  }

  queue.sort_by(at => (not photographs[at].details.is_favorite, rounds[at]))
  var turns = List.filled(photographs.size, 0), per_branch = Map<Text, Int>()
  for at in queue {
    edit taken = per_branch.get_or_insert(branches[at], 0)
    turns[at] = taken
    taken += 1
  }

  turns
}
