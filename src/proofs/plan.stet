// What each step of making a plan does, and why the plan then keeps the rules.
part of cases

spec fn are_distinct(pairs: [Pair], case_count: Int) -> Bool {
  every i, pair in pairs {
    if pair is some(position) {
      position < case_count and every j in 0..i { pairs[j] != pair }
    }
  }
}

// Where a case goes, unless a spell chooses it.
spec fn Case.place(self, cases: [Case], found: [Finding]) -> Place {
  if @is_joined(cases) {
    if @own_spell(found) is some(index) { :with_spell(index) } else { :spare }
  } else if @is_standing() and @spell_on_own_dates(found) is some(index) {
    :with_spell(index)
  } else {
    :single
  }
}

spec fn Plan.has_the_fates(self, cases: [Case], found: [Finding]) -> Bool {
  @fates.size == cases.size and every position, case in cases {
    if @pairs.has(position) {
      @fates[position] is :standing
    } else if case.place(cases, found) is :with_spell(index) {
      @pairs.get(index) is some(some(home))
        and home < cases.size
        and @fates[position] == :merged(cases[home].number)
    } else {
      @fates[position].merged_into() == case.merged_into()
    }
  }
}

spec fn Plan.puts_joins_first(self, cases: [Case], found: [Finding]) -> Bool {
  every position, case in cases {
    if case.is_joined(cases) and case.own_spell(found) is some(index) {
      @pairs.get(index) is some(some(home))
        and home < cases.size
        and (home == position or not @pairs.has(position))
        and case.own_dates().first <= cases[home].own_dates().first
    }
  }
}

// A spell is only left without a case that it continues if that has its own spell, or was chosen by
// one with an earlier turn.
spec fn Plan.loses_fairly(self, cases: [Case], found: [Finding]) -> Bool {
  @pairs.size == found.size and every i, pair in @pairs {
    every position, case in cases {
      if pair is none and case.is_continued_by(found[i]) {
        if case.is_joined(cases) and case.own_spell(found) is some(index) {
          index != i
        } else {
          any j, other in @pairs { other == position and takes_turn_before(j, i, case, found) }
        }
      }
    }
  }
}

spec fn takes_turn_before(a: Int, b: Int, case: Case, found: [Finding]) -> Bool {
  0 <= a < found.size and 0 <= b < found.size and case.is_continued_by(found[a]) and {
    has_dates = overlap(found[a].spell, case.own_dates())
    if has_dates == overlap(found[b].spell, case.own_dates()) { a < b } else { has_dates }
  }
}

// A spell takes a standing case that it continues, unless another spell has that.
spec fn Plan.prefers_standing(self, cases: [Case], found: [Finding]) -> Bool {
  @pairs.size == found.size and every i, finding in found {
    (if @pairs[i] is some(own) {
      own < cases.size
        and (cases[own].is_continued_by(finding) or overlap(finding.spell, cases[own].own_dates()))
    })
      and every position, case in cases {
        if case.is_standing() and case.is_continued_by(finding) and not @pairs.has(position) {
          @pairs[i] is some(own) and own < cases.size and cases[own].is_standing()
        }
      }
  }
}

spec fn are_first_places(places: [Place], cases: [Case], found: [Finding]) -> Bool {
  places.size == cases.size and every position, case in cases {
    places[position] == if case.is_joined(cases) { case.place(cases, found) } else { :single }
  }
}

spec fn has_joined_case(index: Int, cases: [Case], found: [Finding]) -> Bool {
  any case in cases {
    case.is_joined(cases) and case.own_spell(found) is some(own) and own == index
  }
}

spec fn are_chosen(chosen: [Pair], cases: [Case], found: [Finding]) -> Bool {
  chosen.size == found.size and are_distinct(chosen, cases.size) and every i, finding in found {
    (if chosen[i] is some(own) {
      not has_joined_case(i, cases, found)
        and not cases[own].is_joined(cases)
        and cases[own].is_continued_by(finding)
    })
      and every position, case in cases {
        if not has_joined_case(i, cases, found)
            and not case.is_joined(cases)
            and case.is_continued_by(finding) {
          if chosen[i] is some(own) {
            cases[own].is_standing() or not case.is_standing() or chosen.has(position)
          } else {
            any j, other in chosen { other == position and takes_turn_before(j, i, case, found) }
          }
        }
      }
  }
}

spec fn are_places(places: [Place], chosen: [Pair], cases: [Case], found: [Finding]) -> Bool {
  places.size == cases.size and every position, case in cases {
    places[position] == if chosen.has(position) { :single } else { case.place(cases, found) }
  }
}

spec fn is_latest_at(pair: Pair, index: Size, places: [Place], cases: [Case]) -> Bool {
  places.size == cases.size
    and (if pair is some(home) { home < cases.size and places[home] == :with_spell(index) })
    and every position, place in places {
      if place == :with_spell(index) {
        pair is some(home) and cases[position].own_dates().first <= cases[home].own_dates().first
      }
    }
}

spec fn are_carried_on(pairs: [Pair], chosen: [Pair], places: [Place], cases: [Case]) -> Bool {
  pairs.size == chosen.size and every i, pair in pairs {
    if chosen[i] is none { is_latest_at(pair, i, places, cases) } else { pair == chosen[i] }
  }
}

spec fn have_spares(
  pairs: [Pair],
  carried: [Pair],
  places: [Place],
  cases: [Case],
  found: [Finding],
) -> Bool {
  pairs.size == carried.size == found.size
    and places.size == cases.size
    and every i, pair in pairs {
      if carried[i] is not none {
        pair == carried[i]
      } else if pair is some(home) {
        home < cases.size
          and places[home] is :spare
          and every j in 0..i { carried[j] is not none or pairs[j] != pair }
      } else {
        every position, case in cases {
          if places[position] is :spare and case.is_continued_by(found[i]) {
            any j, other in pairs { other == position and takes_turn_before(j, i, case, found) }
          }
        }
      }
    }
}

proof fn Plan.is_sound(
  self,
  chosen: [Pair],
  carried: [Pair],
  places: [Place],
  cases: [Case],
  found: [Finding],
) {
  require are_chosen(chosen, cases, found), are_places(places, chosen, cases, found)
  require are_carried_on(carried, chosen, places, cases)
  require have_spares(@pairs, carried, places, cases, found)
  claim are_distinct(@pairs, cases.size)
  claim every position, case in cases {
    if not @pairs.has(position) {
      places[position] == case.place(cases, found)
        and if places[position] is :with_spell(index) {
          @pairs.get(index) is some(some(home)) and home < cases.size
        }
    }
  }

  claim every i, pair in @pairs {
    if chosen[i] is not none or has_joined_case(i, cases, found) { pair is not none }
  }

  claim @puts_joins_first(cases, found)
  claim @loses_fairly(cases, found)
  claim if (every case in cases { case.merged_into() is none }) { @prefers_standing(cases, found) }
}

// Says whether some cases are what a plan makes of those `before`.
spec fn Plan.is_followed(
  self,
  before: [Case],
  cases: [Case],
  found: [Finding],
  current: Size,
) -> Bool {
  @pairs.size == found.size
    and @fates.size == before.size <= cases.size
    and (every index, pair in @pairs {
      if pair is some(home) {
        home < before.size
          and cases[home].stands_for(found[index], current)
          and cases[home].number == before[home].number
      }
    })
    and every position in 0..before.size {
      @pairs.has(position) or cases[position].merged_into() == @fates[position].merged_into()
    }
}

proof fn Plan.keeps_own_spells(
  self,
  before: [Case],
  cases: [Case],
  found: [Finding],
  current: Size,
) {
  require @is_followed(before, cases, found, current)
  require @has_the_fates(before, found), @puts_joins_first(before, found)
  claim go_with_own_spells(before, cases, found, current)
}

proof fn Plan.opens_none_again(
  self,
  before: [Case],
  cases: [Case],
  found: [Finding],
  current: Size,
) {
  require spells.are_apart(found), @is_followed(before, cases, found, current)
  require @has_the_fates(before, found),
    @puts_joins_first(before, found),
    @loses_fairly(before, found)
  require every index, finding in found {
    if cases[before.size..].any(case => case.spell == finding.spell) { @pairs[index] is none }
  }

  claim opens_no_second_case(before, cases, found, current)
}
