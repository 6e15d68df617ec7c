// How much a booklet gains by each photograph. A filled frame counts for more than any number of
// favorites, and a favorite for more than any amount of variety.
import unicode
import ./album { max_frames, max_uploads, Photograph }

const all_turns = max_frames * max_uploads
const favorite_worth = 2 * all_turns
const frame_worth = (max_frames + 1) * favorite_worth

// Any more frames or favorites gain at least this much, and variety alone never does.
pub const real_gain = all_turns

pub fn worth(photograph: Photograph, turn: Int) -> Int {
  require 0 <= turn < max_uploads

  frame_worth + (if photograph.details.is_favorite { favorite_worth } else { 0 }) - turn
}

// Each photograph's place in its branch's queue. Every queue starts at 0, so a branch that sends
// hundreds doesn't crowd out one that sends three. A queue has the branch's favorites, then one
// picture from each decade, then a second from each, and so on.
pub fn turns_of(photographs: [Photograph]) -> List<Int> {
  branches = photographs.map(it => unicode.name_key(it.details.branch))
  var queue = List.filled_by(photographs.size, at => at)
  queue.sort_by(at => not photographs[at].details.is_favorite)

  var rounds = List.filled(photographs.size, 0), per_decade = Map<(Text, Int), Int>()
  for at in queue {
    edit seen = per_decade.get_or_insert((branches[at], photographs[at].details.year / 10), 0)
    rounds[at] = seen
    seen += 1
  }

  queue.sort_by(at => (not photographs[at].details.is_favorite, rounds[at]))
  var turns = List.filled(photographs.size, 0), per_branch = Map<Text, Int>()
  for at in queue {
    edit taken = per_branch.get_or_insert(branches[at], 0)
    turns[at] = taken
    taken += 1
  }

  turns
}
