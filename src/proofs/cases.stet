// How far `reconcile` has got. `homes` has the position of each spell's case.
part of cases

// Each spell's case is the one that it was paired with, or a new one. The others are as they were.
spec fn follows_pairs(before: [Case], pairs: [Pair], homes: [Size], cases: [Case]) -> Bool {
  homes.size <= pairs.size
    and (every index, home in homes {
      if pairs[index] is some(position) { home == position } else { home >= before.size }
    })
    and (if before.is_empty() {
      cases.size == homes.size and every i, home in homes { home == i }
    })
    and every position, case in cases {
      homes.has(position) or (position < before.size and case == before[position])
    }
}

// Up to `end`, the cases that have no spell no longer stand.
spec fn are_closed_before(
  end: Int,
  housed: [Case],
  homes: [Size],
  fates: [Fate],
  cases: [Case],
  order: Size,
) -> Bool {
  cases.size == housed.size and every position, was in housed {
    if position < end and not homes.has(position) {
      ending = Ending {
        order: was.ending?.order else order,
        merged_into: (fates.get(position) else :withdrawn).merged_into(),
      }

      cases[position] == Case { ..was, ending }
    } else {
      cases[position] == was
    }
  }
}

spec fn are_housed(found: [Finding], current: Size, homes: [Size], cases: [Case]) -> Bool {
  homes.size <= found.size and every index, home in homes {
    home < cases.size
      and cases[home].stands_for(found[index], current)
      and every earlier in 0..index { homes[earlier] != home }
  }
}

// `listed` has the position of each change's case.
spec fn lists_the_news(
  before: [Case],
  cases: [Case],
  threshold_sets: [List<Threshold>],
  changes: [Change],
  listed: [Int],
) -> Bool {
  listed.size == changes.size
    and (every position, case in cases {
      listed.has(position) == is_news(before.get(position), case, threshold_sets)
    })
    and every j, position in listed {
      0 <= position < cases.size
        and changes[j].case == cases[position]
        and tells_status(changes[j].event, before.get(position), cases[position])
        and every i in 0..j { listed[i] != position }
    }
}

spec fn tells_the_fate(change: Change, before: [Case], cases: [Case], homes: [Size]) -> Bool {
  match change.event {
    :withdrawn => every home in homes {
      home < cases.size and not overlap(cases[home].spell, change.case.own_dates())
    }
    :merged(number) => any home in homes {
      home < cases.size
        and cases[home].number == number
        and (overlap(cases[home].spell, change.case.own_dates()) or change.case.has_merged(before))
    }
    else => true
  }
}

proof fn news_is_listed(
  before: [Case],
  cases: [Case],
  threshold_sets: [List<Threshold>],
  changes: [Change],
  listed: [Int],
  homes: [Size],
) {
  require lists_the_news(before, cases, threshold_sets, changes, listed)
  require every change in changes { tells_the_fate(change, before, cases, homes) }
  require every position, case in cases { case.is_standing() == homes.has(position) }
  claim are_just_the_news(changes, before, cases, threshold_sets)
}

// A standing case's place among the standing ones.
spec fn rank_of(cases: [Case], position: Int) -> Int {
  require 0 <= position <= cases.size

  cases[..position].count(case => case.is_standing())
}

proof fn standing_in_order(cases: [Case]) {
  spec standing = cases.filter(case => case.is_standing())
  claim every position, case in cases {
    if case.is_standing() { standing.get(rank_of(cases, position)) == case }
  }

  claim every later in 0..cases.size {
    every position in 0..later {
      if cases[position].is_standing() { rank_of(cases, position) < rank_of(cases, later) }
    }
  }
}

// Where the standing cases are just the spells, each is paired with its own.
proof fn each_keeps_its_own(cases: [Case], found: [Finding], current: Size, plan: Plan) {
  require spells.are_apart(found), are_up_to_date(cases, found, current)
  require are_distinct(plan.pairs, cases.size), plan.prefers_standing(cases, found)

  spec pairs = plan.pairs
  claim every i, finding in found {
    pairs[i] is some(position) and cases[position].stands_for(finding, current)
  }

  claim every position, case in cases {
    if case.is_standing() { pairs.has(position) }
  }

  standing_in_order(cases)
  prove every position, case in cases {
    every i, finding in found {
      if case.is_standing() {
        case.is_continued_by(finding) == (i == rank_of(cases, position))
      }
    }
  }

  prove every position, case in cases {
    if case.is_standing() { pairs[rank_of(cases, position)] == position }
  }
}

proof fn nothing_merges(cases: [Case], found: [Finding], current: Size, plan: Plan) {
  require spells.are_apart(found), are_up_to_date(cases, found, current)
  require are_distinct(plan.pairs, cases.size), plan.prefers_standing(cases, found)
  require plan.has_the_fates(cases, found)
  claim every fate in plan.fates { fate.merged_into() is none }

  // Every standing case is paired, so none is left over to be merged.
  each_keeps_its_own(cases, found, current, plan)
}

proof fn nothing_changes(
  before: [Case],
  found: [Finding],
  current: Size,
  plan: Plan,
  homes: [Size],
  cases: [Case],
) {
  require spells.are_apart(found), are_up_to_date(before, found, current)
  require are_distinct(plan.pairs, before.size), plan.prefers_standing(before, found)
  require homes.size == plan.pairs.size == found.size
  require every index, home in homes {
    if plan.pairs[index] is some(position) { home == position }
  }

  require are_housed(found, current, homes, cases), cases.size >= before.size
  require every position, case in cases {
    if homes.has(position) {
      position >= before.size
        or (case.number == before[position].number
          and case.owns_from is none
          and (if (case.spell, case.threshold_set)
              == (before[position].spell, before[position].threshold_set) {
                case.past == before[position].past
              }))
    } else {
      position < before.size and (before[position].is_standing() or case == before[position])
    }
  }

  claim cases == before

  each_keeps_its_own(before, found, current, plan)
}

proof fn no_news(
  cases: [Case],
  threshold_sets: [List<Threshold>],
  changes: [Change],
  listed: [Int],
) {
  require lists_the_news(cases, cases, threshold_sets, changes, listed)
  claim changes.is_empty()
}
