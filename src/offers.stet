// Shares out some cases among the spells that continue them, at most one to each.
part of cases

// The position of a spell's case, or none if it has none. A list of these has one for each spell.
type Pair = Size?

// A student's cases and spells, with which of the cases are on offer, and to which of the spells.
data Offer { cases: [Case], found: [Finding], is_offered: [Bool], is_wanting: [Bool] }
  where is_offered.size == cases.size and is_wanting.size == found.size

fn Offer.suits(self, index: Size, position: Size) -> Bool {
  index < @found.size
    and position < @cases.size
    and @is_wanting[index]
    and @is_offered[position]
    and @cases[position].is_continued_by(@found[index])
}

fn Offer.shares_dates(self, index: Size, position: Size) -> Bool {
  index < @found.size
    and position < @cases.size
    and overlap(@found[index].spell, @cases[position].own_dates())
}

// The latest spell chooses first. Then a spell that's left without a case takes any that it has a
// better right to, and the loser chooses again.
fn Offer.pair_up(self) -> List<Pair> {
  claim terminates
  claim result.size == @found.size

  // A spell is only given a case that it continues, and no two spells share one.
  claim every i in 0..@found.size {
    if result[i] is some(position) { @suits(i, position) }
  }

  claim every i in 0..@found.size {
    every j in 0..i { result[i] is none or result[i] != result[j] }
  }

  // A spell gets none only if every case that it continues went to another spell.
  claim every i in 0..@found.size {
    every position in 0..@cases.size {
      if result[i] is none and @suits(i, position) { result.has(position) }
    }
  }

  // The same goes for a spell that reopens a case, and the standing cases that it continues.
  claim every i in 0..@found.size {
    every position, case in @cases {
      if case.is_standing() and @suits(i, position) and not result.has(position) {
        result[i] is some(own) and @cases[own].is_standing()
      }
    }
  }

  // A spell that gets none has only lost one to a spell that goes before it.
  claim every i in 0..@found.size {
    every j in 0..@found.size {
      if result[i] is none and result[j] is some(position) and @suits(i, position) {
        @turn_of(j, position) < @turn_of(i, position)
      }
    }
  }

  claim if @has_a_case_each() {
    every i, pair in result { pair is not none or not @is_wanting[i] }
  }

  var pairs = List<Pair>.filled(@found.size, none)
  for index in reverse 0..@found.size {
    if @is_wanting[index] { pairs[index] = @best_untaken_case(index, pairs) }
  }

  // A case only ever passes to a spell whose turn for it is earlier.
  spec var turns = @cases.map(_ => 2 * @found.size)
  while (@find_misplaced(pairs) else @find_overtaken(pairs)) is some((owner, holder)) {
    invariant @bounds_the_turns(turns, pairs)
    invariant @take_all_they_can(pairs)
    invariant every i in 0..@found.size {
      every j in 0..@found.size { i == j or pairs[i] is none or pairs[i] != pairs[j] }
    }

    decreases turns.sum()

    spec earlier = pairs
    spec passed = pairs[holder] else 0
    pairs[owner] = pairs[holder]
    pairs[holder] = @best_untaken_case(holder, pairs)

    // Every case that was taken still is.
    prove every position in 0..@cases.size {
      if earlier.has(position) { pairs.has(position) }
    }

    spec turns = turns.with_item_at(passed, @turn_of(owner, passed))
  }

  pairs
}

// Finds a spell that has no case though it overlaps one, and the spell that holds that case without
// overlapping it.
fn Offer.find_misplaced(self, pairs: [Pair]) -> (Size, Size)? {
  claim if result is some((owner, holder)) { @has_better_right(owner, holder, pairs) }
  claim if result is none {
    every holder in 0..pairs.size {
      every owner in 0..@found.size {
        if @has_better_right(owner, holder, pairs) { owner < holder }
      }
    }
  }

  for holder in 0..@found.size {
    position = pairs[holder] else continue
    if @shares_dates(holder, position) { continue }
    for owner in reverse 0..@found.size {
      if pairs[owner] is none and @suits(owner, position) and @shares_dates(owner, position) {
        return (owner, holder)
      }
    }
  }

  none
}

// Finds the earliest spell that has no case though it continues one that a later spell holds, and
// that later spell. It passes over a case that only the later one overlaps.
fn Offer.find_overtaken(self, pairs: [Pair]) -> (Size, Size)? {
  claim if result is some((owner, holder)) { @has_better_right(owner, holder, pairs) }
  claim if result is none {
    every owner in 0..@found.size {
      every holder in owner + 1..@found.size { not @has_better_right(owner, holder, pairs) }
    }
  }

  for owner in 0..@found.size {
    if pairs[owner] is not none or not @is_wanting[owner] { continue }
    for holder in owner + 1..@found.size {
      position = pairs[holder] else continue
      if @suits(owner, position)
          and (@shares_dates(owner, position) or not @shares_dates(holder, position)) {
        return (owner, holder)
      }
    }
  }

  none
}

// Of the cases that suit a spell and that aren't taken, returns the one with the highest rank.
fn Offer.best_untaken_case(self, index: Size, taken: [Pair]) -> Pair {
  claim if result is some(position) {
    @suits(index, position) and not taken.has(position)
  } else {
    every position in 0..@cases.size {
      if @suits(index, position) { taken.has(position) }
    }
  }

  claim every position, case in @cases {
    if case.is_standing() and @suits(index, position) and not taken.has(position) {
      result is some(best) and @cases[best].is_standing()
    }
  }

  // Otherwise it's one that the spell overlaps if it can be, and then the one that ended last.
  claim every position, case in @cases {
    if result is some(best)
        and not @cases[best].is_standing()
        and @suits(index, position)
        and not taken.has(position) {
      if @shares_dates(index, position) == @shares_dates(index, best) {
        case.ending_order() <= @cases[best].ending_order()
      } else {
        @shares_dates(index, best)
      }
    }
  }

  var best: Pair = none
  for position in 0..@cases.size {
    if not @suits(index, position) or taken.has(position) { continue }
    if best is some(other) and @rank(index, other) >= @rank(index, position) { continue }
    best = position
  }

  best
}

// Prefers a case that stands, then one that shares dates with the spell, then the one that stood
// most recently, and then the latest.
fn Offer.rank(self, index: Size, position: Size) -> (Bool, Bool, Int, Int) {
  case = @cases[position]
  (case.is_standing(), @shares_dates(index, position), case.ending_order(), case.spell.last)
}
