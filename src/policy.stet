// The limits that the safety manager sets.
import ./wind { Interval }

pub data Policy { interval: Interval }
