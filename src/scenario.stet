// One lesson's message, link and losses, which every strategy is run against.
import ./losses { Losses }
import ./protocol { Interval, Limits, Strategy }

pub data Scenario { pieces: List<Text>, delay: Interval, limits: Limits, losses: Losses }

pub fn Scenario.has_enough_stamps(self, strategy: Strategy) -> Bool {
  @limits.has_enough_stamps(strategy, @pieces.size)
}
