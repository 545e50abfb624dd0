// Starting the threads takes about half a millisecond, which is longer than a small kitchen does.
import parallel

// Returns each job's result, in order. The results are the same with or without threads.
pub inline fn run<R, E>(count: Size, is_large: Bool, job: pure fn(Int) -> R fails E) -> List<R> {
  if is_large { parallel.filled_by(count, job) } else { List.filled_by(count, job) }
}
