// How the scripts time the built server, and bound what it may take.
import ./api { verify }

pub fn time_of<E>(work: fn() fails E) -> Duration {
  began = Clock.monotonic()
  work()
  Clock.monotonic() - began
}

pub fn timed<T, E>(what: Literal, step: fn() -> T fails E, limit: Duration = forever) -> T {
  began = Clock.monotonic()
  result = step()
  took = Clock.monotonic() - began
  Console.print("  {what}: {took.ms()} ms")
  verify(took <= limit, "the reply comes in time")
  result
}

pub fn promptly<T, E>(what: Literal, ask: fn() -> T fails E) -> T { timed(what, ask, limit: 10s) }

// Other scripts run beside this one, so a single time could be far out.
pub fn best_of_three<E>(work: fn() fails E) -> Duration {
  var best = 1h
  for _ in 0..3 { best = min(best, time_of(work)) }
  best
}

// Choose a factor that's well above what the cost should be, and well below the product of the
// counts that it mustn't follow.
pub fn verify_cost(what: Str, base: Duration, cost: Duration, factor: Int, slack: Duration) {
  Console.print("  {what}: {cost.ms()} ms, against {base.ms()} ms")
  verify(cost <= base * factor + slack, "the larger input costs little more than it should")
}
