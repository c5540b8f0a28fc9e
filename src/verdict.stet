// Judges trials against the operator's limits, and picks the interval to recommend.
import ./load { Exit }
import ./plan { Limits }
import ./trial { Trial }

pub table Fault | words: Str {
  too_wet       | "too wet"
  too_dry       | "too dry"
  too_hot       | "too hot"
}

// Each test is written so that a number that isn't one counts as a fault.
pub fn has_fault(limits: Limits, exit: Exit, fault: Fault) -> Bool {
  match fault {
    :too_wet => not (exit.moisture_percent <= limits.max_moisture_percent)
    :too_dry => not (exit.moisture_percent >= limits.min_moisture_percent)
    :too_hot => not (exit.peak_celsius <= limits.max_fruit_celsius)
  }
}

pub fn is_workable(limits: Limits, trial: Trial) -> Bool {
  claim result == meets_limits(limits, trial)

  trial.is_steady and has_no_fault(limits, trial.sizes)
}

pub fn has_no_fault(limits: Limits, sizes: [Exit]) -> Bool {
  claim result == are_within(limits, sizes)

  sizes.all(exit => Fault.all.all(fault => not has_fault(limits, exit, fault)))
}

// The spec's rule, in its own words.
pub spec fn meets_limits(limits: Limits, trial: Trial) -> Bool {
  trial.is_steady and are_within(limits, trial.sizes)
}

pub spec fn are_within(limits: Limits, sizes: [Exit]) -> Bool {
  every exit in sizes {
    limits.min_moisture_percent <= exit.moisture_percent <= limits.max_moisture_percent
      and exit.peak_celsius <= limits.max_fruit_celsius
  }
}

pub spec fn is_shortest_workable(limits: Limits, trials: [Trial], best: Trial) -> Bool {
  meets_limits(limits, best) and every trial in trials {
    if meets_limits(limits, trial) { best.minutes <= trial.minutes }
  }
}

// The shortest workable interval, which dries the most carts in a day.
pub fn recommend(limits: Limits, trials: [Trial]) -> Trial? {
  claim (result is not none) == any trial in trials { meets_limits(limits, trial) }
  claim if result is some(chosen) {
    is_shortest_workable(limits, trials, chosen)
      and any trial in trials { identical(trial, chosen) }
  }

  // The packer never ships fruit that will mold or is scorched, or whose figures were lost.
  claim if result is some(chosen) {
    not any exit in chosen.sizes {
      exit.moisture_percent > limits.max_moisture_percent
        or exit.peak_celsius > limits.max_fruit_celsius
        or exit.moisture_percent.is_nan()
        or exit.peak_celsius.is_nan()
    }
  }

  trials.filter(trial => is_workable(limits, trial)).min_by(trial => trial.minutes)
}
