// How far `Offer.pair_up` has got, and why it ends.
part of cases

// Says whether each spell that wants a case is suited by one that suits no later spell.
spec fn Offer.has_a_case_each(self) -> Bool {
  every i in 0..@found.size {
    if @is_wanting[i] {
      any position in 0..@cases.size {
        @suits(i, position) and every later in i + 1..@found.size { not @suits(later, position) }
      }
    }
  }
}

// A spell that's suited by an untaken case has another, which stands if the untaken one does.
spec fn Offer.take_all_they_can(self, pairs: [Pair]) -> Bool {
  pairs.size == @found.size and every i in 0..@found.size {
    every position, case in @cases {
      if @suits(i, position) and not pairs.has(position) {
        pairs[i] is some(own)
          and own < @cases.size
          and (@cases[own].is_standing() or not case.is_standing())
      }
    }
  }
}

// A spell's place in the queue for a case. Those that overlap it come first, in order of date.
spec fn Offer.turn_of(self, index: Size, position: Size) -> Int {
  if @shares_dates(index, position) { index } else { @found.size + index }
}

// Says whether a spell has no case, and should have the one that another holds.
spec fn Offer.has_better_right(self, owner: Int, holder: Int, pairs: [Pair]) -> Bool {
  0 <= owner < min(@found.size, pairs.size)
    and 0 <= holder < min(@found.size, pairs.size)
    and pairs[owner] is none
    and pairs[holder] is some(position)
    and @suits(owner, position)
    and @turn_of(owner, position) < @turn_of(holder, position)
}

// Each case's number in `turns` is at least its spell's turn, or any spell's if it's untaken.
spec fn Offer.bounds_the_turns(self, turns: [Int], pairs: [Pair]) -> Bool {
  turns.size == @cases.size
    and pairs.size == @found.size
    and (every position, turn in turns {
      turn >= 0 and (pairs.has(position) or turn == 2 * @found.size)
    })
    and every index, pair in pairs {
      if pair is some(position) {
        position < @cases.size and @turn_of(index, position) <= turns[position]
      }
    }
}
