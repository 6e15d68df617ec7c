import random

// `fits` has a character for each frame, which is x where the candidate fits.
fn arrange(rows: [(Int, Int, Str)]) -> List<Int?> {
  candidates = List.filled_by(rows.size, photograph => {
    (year, worth, fits) = rows[photograph]
    Candidate { photograph, year, worth, fits: fits.bytes.map(mark => mark == 'x') }
  })

  Timeline(candidates, rows[0].2.size).arrangement()
}

test "years go in order, and spare frames come last" {
  expect arrange([(1970, 1, "xxx"), (1950, 1, "xxx")]) == [1, 0, none]
}

test "pictures of one year go in whichever order fits" {
  expect arrange([(1970, 3, "xxx"), (1970, 2, "xx."), (1970, 1, "x..")]) == [2, 1, 0]
}

test "of two that would be out of order, the worthier is kept" {
  expect arrange([(1950, 1, ".x"), (1970, 2, "x.")]) == [1, none]
  expect arrange([(1950, 2, ".x"), (1970, 1, "x.")]) == [none, 0]
}

test "a picture moves to a frame where it's worth more, even if that lets nobody in" {
  penalties = Map.of_pairs([(0, 1)])
  moving = Candidate { photograph: 0, year: 1950, worth: 5, fits: [true, true], penalties }
  expect Timeline([moving], 2).arrangement() == [none, 0]
}

fn worth_in(candidate: Candidate, frame: Int) -> Int {
  candidate.worth - (candidate.penalties.get(frame) else 0)
}

// Tries every way to fill the frames from `frame` on.
fn most_worth(candidates: [Candidate], frame_count: Int, frame: Int = 0, earliest: Int = 0) -> Int {
  if frame == frame_count { return 0 }
  var most = most_worth(candidates, frame_count, frame + 1, earliest)
  for chosen in candidates {
    if not chosen.fits[frame] or chosen.year < earliest { continue }
    others = candidates.filter(it => it.photograph != chosen.photograph)
    worth = worth_in(chosen, frame)
    most = max(most, worth + most_worth(others, frame_count, frame + 1, chosen.year))
  }

  most
}

// Few years and few worths, so that there are many ties.
fn random_candidates(edit rng: random.Rng, frame_count: Size, limit: Int) -> List<Candidate> {
  (years, sparseness) = (1 + rng.below(3), 2 + rng.below(2))
  var candidates = List<Candidate>()
  for photograph in 0..rng.below(limit) {
    fits = List.filled_by(frame_count, _ => rng.below(sparseness) == 0)
    candidates.push(Candidate { photograph, year: rng.below(years), worth: 1 + rng.below(5), fits })
  }

  candidates
}

fn with_penalties(edit rng: random.Rng, take candidates: List<Candidate>) -> List<Candidate> {
  for edit candidate in candidates {
    for frame, fits in candidate.fits {
      if fits and rng.below(2) == 0 { candidate.penalties[frame] = rng.below(candidate.worth) }
    }
  }

  candidates
}

fn expect_best_arrangement(candidates: [Candidate], frame_count: Size) {
  slots = Timeline(candidates, frame_count).arrangement()
  expect slots.size == frame_count
  var worth = 0
  for frame, slot in slots {
    if slot is some(placed) {
      worth += worth_in(candidates[placed], frame)
      expect candidates[placed].fits[frame] and slots.count(it => it == slot) == 1
    }
  }

  chosen = slots.filter_map(slot => candidates[try slot])
  expect chosen.map(it => it.year).is_sorted()
  expect worth == most_worth(candidates, frame_count)
}

test "the arrangement is allowed, and no other is worth more" (seed: u64) {
  var rng = random.new(seed)
  frame_count = rng.below(7)
  candidates = random_candidates(edit rng, frame_count, 8)
  expect_best_arrangement(candidates, frame_count)
  for _ in 0..5 {
    expect_best_arrangement(with_penalties(edit rng, candidates), frame_count)
  }
}

// What one year is worth at most, found by trying each candidate with every set of used frames.
fn most_worth_in_any_order(candidates: [Candidate], frame_count: Size) -> Int {
  var most = List.filled(1 << frame_count, 0)
  for candidate in candidates {
    for used in reverse 0..most.size {
      for frame, fits in candidate.fits {
        if not fits or (used & (1 << frame)) == 0 { continue }
        most[used] = max(most[used], most[used - (1 << frame)] + worth_in(candidate, frame))
      }
    }
  }

  most[most.size - 1]
}

test "a year that needs long chains of moves is seated as well as it can be" (seed: u64) {
  var rng = random.new(seed)
  for _ in 0..5 {
    same_year = random_candidates(edit rng, 10, 16).map(it => Candidate { ..it, year: 1950 })
    candidates = with_penalties(edit rng, same_year)
    var worth = 0
    for frame, slot in Timeline(candidates, 10).arrangement() {
      worth += worth_in(candidates[slot else continue], frame)
    }

    expect worth == most_worth_in_any_order(candidates, 10)
  }
}

test "a hope is gainful exactly when arranging everything again would gain enough" (seed: u64) {
  var rng = random.new(seed)
  for _ in 0..10 {
    (frame_count, min_gain) = (rng.below(9), 1 + rng.below(4))
    var candidates = random_candidates(edit rng, frame_count, 14)
    for edit candidate in candidates {
      for frame in 0..frame_count {
        if not candidate.fits[frame] and rng.below(3) > 0 { candidate.hopes.push(frame) }
      }
    }

    timeline = Timeline(candidates, frame_count)
    found = timeline.gainful_hopes(min_gain)
    expect Timeline(with_penalties(edit rng, candidates), frame_count).gainful_hopes(min_gain)
      == found
    for at, candidate in candidates {
      expected = candidate.hopes.filter(frame => {
        var improved = copy candidates
        improved[at].fits[frame] = true
        Timeline(improved, frame_count).best_from[0][0] >= timeline.best_from[0][0] + min_gain
      })

      expect (found.get(at) else []) == expected
    }
  }
}
