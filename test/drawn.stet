// Checks every rule on far more cases than a test has time for. Some slips in the search show in
// fewer than one case in ten thousand, and only long cases need anchors.

import ../tests/cases
import ../tests/rules

data FailedCase { seed: Int, max_size: Int, rule: Text }

fn main() {
  for (max_size, count) in [(8, 50_000), (25, 150_000), (200, 5000), (3000, 100)] {
    for seed in 0..count {
      {
        rules.check(cases.draw(seed, max_size))
        rules.check_stray_use(cases.draw_stray_use(seed, max_size))
        rules.check_one_line(cases.draw_one_line(seed, max_size))
      } catch rules.BrokenRule(broken) {
        fail FailedCase { seed, max_size, rule: broken.rule }
      }
    }
  }
}
