// How far `reconcile` has got. `homes` has the position of each spell's case.
part of cases

spec fn follows_pairs(before: [Case], pairs: [Size?], homes: [Size]) -> Bool {
  homes.size <= pairs.size and every index, home in homes {
    if pairs[index] is some(position) { home == position } else { home >= before.size }
  }
}

spec fn are_housed(found: [Finding], current: Size, homes: [Size], cases: [Case]) -> Bool {
  homes.size <= found.size and every index, home in homes {
    home < cases.size
      and cases[home].stands_for(found[index], current)
      and every earlier in 0..index { homes[earlier] != home }
  }
}
