// The two numbers that sum a layout up, as Checks gives them.
import ./chains
import ./findings { find_problems }
import ./survey { Survey }
import ./trial { Trial }

pub data Figures { linked_pairs: Int, problems: Int }

pub fn Figures.new(trial: Trial) -> Figures {
  claim result.linked_pairs == chains.linked_pairs(trial.field.plots, trial.entries())

  survey = Survey(trial)
  Figures { linked_pairs: survey.comparable_pairs, problems: find_problems(trial, survey).size }
}
