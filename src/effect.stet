// What a breakwater does to one berth.
import ./survey { Condition }
import ./units { Length }

pub type Effect = calmed | eased | unchanged | worsened | spoiled

// A berth that doesn't cross the limit has changed if its wave has by a tenth of the limit.
pub fn Effect.between(before: Condition, after: Condition, limit: Length) -> Effect {
  claim (result is :spoiled) == (before.is_calm and not after.is_calm)
  claim (result is :calmed) == (after.is_calm and not before.is_calm)
  claim if result is :eased { after.height < before.height }
  claim if result is :worsened { after.height > before.height }

  if before.is_calm != after.is_calm {
    return if after.is_calm { :calmed } else { :spoiled }
  }

  rise = after.height - before.height
  if rise.abs() * 10 < limit { :unchanged } else if rise > 0 { :worsened } else { :eased }
}
