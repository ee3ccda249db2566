// Puts a day's findings together.
import ./lift { Log }
import ./policy { Policy }
import ./wind { Gap, Wind }

pub data Day { wind: Wind, log: Log, policy: Policy }

pub type Finding = gap(Gap)

// Returns all that the report has to tell, in order of time.
pub fn Day.findings(self) -> List<Finding> {
  @wind.gaps(@log.opened(), @log.closed, @policy.interval).map(gap => Finding.gap(gap))
}
