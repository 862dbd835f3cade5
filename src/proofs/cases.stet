// How far `reconcile` has got. `homes` has the position of each spell's case.
part of cases

spec fn follows_pairs(before: [Case], pairs: [Size?], homes: [Size]) -> Bool {
  homes.size <= pairs.size and every index, home in homes {
    if pairs[index] is some(position) { home == position } else { home >= before.size }
  }
}

spec fn are_housed(found: [Finding], current: Size, homes: [Size], cases: [Case]) -> Bool {
  homes.size <= found.size and every index, home in homes {
    home < cases.size
      and cases[home].stands_for(found[index], current)
      and every earlier in 0..index { homes[earlier] != home }
  }
}

// `listed` has the position of each change's case.
spec fn lists_the_news(
  before: [Case],
  cases: [Case],
  threshold_sets: [List<Threshold>],
  changes: [Change],
  listed: [Int],
) -> Bool {
  listed.size == changes.size
    and (every position, case in cases {
      listed.has(position) == is_news(before.get(position), case, threshold_sets)
    })
    and every j, position in listed {
      0 <= position < cases.size
        and changes[j].case == cases[position]
        and tells_status(changes[j].event, before.get(position), cases[position])
        and every i in 0..j { listed[i] != position }
    }
}

spec fn names_the_heir(change: Change, cases: [Case], homes: [Size]) -> Bool {
  match change.event {
    :withdrawn => every home in homes {
      home < cases.size and not overlap(cases[home].spell, change.case.spell)
    }
    :merged(number) => any home in homes {
      home < cases.size
        and cases[home].number == number
        and overlap(cases[home].spell, change.case.spell)
    }
    else => true
  }
}
