// The limits that the safety manager sets.
import ./wind { Interval, Speed }

pub type Length = Duration where it >= 0s, "can't be negative"

pub data Policy {
  slow: Speed,
  stop: Speed,
  calm: Speed,
  react: Length,
  interval: Interval,
  wait: Length,
} where slow <= stop, calm < stop

// The longest delay at which one thing still comes soon after another. That's how long a windy
// reading explains a response or joins the next windy one, how long a gale makes wind stops once
// its gauge has read calm, and how long a skipped wait is owed. It's at least an interval, since a
// reading stands until the next one is due.
pub fn Policy.soon(self) -> Duration { max(max(@react, @wait), @interval) }

// The rule itself, for the claims.
pub spec fn is_soon(delay: Duration, policy: Policy) -> Bool {
  delay <= policy.react or delay <= policy.wait or delay <= policy.interval
}
