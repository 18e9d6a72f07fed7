// The kinds of food, and what runs of them score.
import ./limits { most_morsels }

// A morsel is just its food, since two of a kind are alike in every way. Each name has its own
// first letter, by which players may type it.
pub type Food = apple | berry | corn | nut | pea | seed

pub fn sorted(morsels: [Food]) -> List<Food> {
  claim is_permutation(result, morsels)

  morsels.sorted_by(food => Int(food))
}

pub proof fn sorting_hides_order(these: [Food], those: [Food]) {
  require is_permutation(these, those)
  claim sorted(these) == sorted(those)
}

// Returns what's left of these morsels once one of this food, if there's any, has been taken.
pub fn without(morsels: [Food], food: Food) -> List<Food> {
  at = morsels.find(food) else return morsels
  morsels[..at] + morsels[at + 1..]
}

// Matching morsels in a row. Before the first morsel, there's no food and the length is 0.
pub data Run { food: Food? = none, length: Int = 0 }

// Returns the run that's going once this food has come out too.
pub fn Run.after(self, food: Food) -> Run {
  Run { food, length: if @food == food { @length + 1 } else { 1 } }
}

// How many morsels of this food a pile ends with.
pub spec fn streak(pile: [Food], food: Food) -> Int {
  claim 0 <= result <= pile.size

  if pile.last() == food { streak(pile[..pile.size - 1], food) + 1 } else { 0 }
}

pub spec fn ends_with_run(pile: [Food], run: Run) -> Bool {
  every food: Food {
    streak(pile, food) == if run.food == food { run.length } else { 0 }
  }
}

// The scoring rule: each morsel is worth its place in its run, so runs score 1, 3, 6, 10 and so on.
pub spec fn worth(pile: [Food]) -> Int {
  last = pile.last() else return 0
  worth(pile[..pile.size - 1]) + streak(pile, last)
}

pub fn last_run(pile: [Food]) -> Run {
  claim ends_with_run(pile, result) and 0 <= result.length <= pile.size

  var run = Run {}
  for food in pile { run = run.after(food) }

  run
}

// Scores morsels in the order that they came out.
pub fn score(pile: [Food]) -> Int {
  proved require pile.size <= most_morsels
  claim result == worth(pile)

  // No morsel that's brought home goes unrewarded.
  claim result >= pile.size
  claim result <= pile.size * most_morsels

  var run = Run {}, points = 0
  for at, food in pile {
    invariant ends_with_run(pile[..at], run)
      and points == worth(pile[..at])
      and at <= points <= at * most_morsels

    run = run.after(food)
    points += run.length
  }

  points
}
