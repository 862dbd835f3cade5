// Shares out work that comes in parts.
import cores

// Passes what `work` makes of each part to `add`, in order. Only the calls of `work` overlap.
pub inline fn fold<S: Owned, R: Copy + Owned, E: Copy>(
  count: Size,
  take initial: S,
  work: concurrent fn(Size) -> R fails E,
  add: concurrent fn(edit S, take R) fails E,
) -> S {
  cores.fold(List.filled_by(count, part => part), :in_order, initial, part => work(part), add)
}

pub inline fn map<R: Copy + Owned, E: Copy>(
  count: Size,
  work: concurrent fn(Size) -> R fails E,
) -> List<R> {
  // `cores.map` would add a check for pauses to every loop that the work shares with other code.
  fold(count, List<R>(), part => work(part), (edit results, take result) => results.push(result))
}
