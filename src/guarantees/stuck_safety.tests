// --stuck never hides a fault.
import ../model { Margin, program_findings, with_stuck }
import ../random_days { Limits, random_day }

test "--stuck changes no response or speed-up, and each early restart is still one" (
  seed: u64,
  limits: Limits,
  margin: Margin,
) {
  plain = random_day(seed, limits, gauge_count: each(1..=3))
  before = program_findings(plain)
  after = program_findings(with_stuck(plain, margin))
  expect after.filter(finding => finding is :lapse(_) | :speed_up(_))
    == before.filter(finding => finding is :lapse(_) | :speed_up(_))
  expect before.filter(finding => finding is :restart(_) and not after.has(finding)) == []
}
