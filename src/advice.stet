// Says what to try next, when no interval was workable.
import ./plan { Limits, Minutes }
import ./trial { Trial }
import ./verdict { Fault, has_fault }

pub type Advice =
  | cool_the_air
  | try_between(Minutes, Minutes)
  | sort_the_sizes
  | try_longer
  | try_shorter

// The trials come shortest first. Returns none if they point nowhere.
pub fn suggest(limits: Limits, trials: [Trial]) -> Advice? {
  steady = trials.filter(trial => trial.is_steady)
  if steady.is_empty() { return none }

  is_wet = steady.map(trial => shows(limits, trial, :too_wet))
  is_dry = steady.map(trial => shows(limits, trial, :too_dry))
  for at, trial in steady {
    if is_wet[at] and is_dry[at] { return :sort_the_sizes }
    if not is_wet[at] and not is_dry[at] and shows(limits, trial, :too_hot) { return :cool_the_air }
  }

  for at in 1..steady.size {
    (shorter, longer) = (steady[at - 1].minutes, steady[at].minutes)
    if is_wet[at - 1] and is_dry[at] and longer - shorter > 1 {
      return :try_between(shorter, longer)
    }
  }

  if not is_wet.has(false) {
    :try_longer
  } else if not is_dry.has(false) {
    :try_shorter
  } else {
    none
  }
}

fn shows(limits: Limits, trial: Trial, fault: Fault) -> Bool {
  trial.sizes.any(exit => has_fault(limits, exit, fault))
}

pub fn Advice.sentence(self) -> Text {
  match self {
    :cool_the_air => "The fruit overheats by the time it's dry. Try cooler air."
    :try_between(shorter, longer) => "Try smaller steps between {shorter} and {longer} minutes."
    :sort_the_sizes =>
      "Some sizes are too dry while others are still too wet. Dry them apart, or reuse more air."
    :try_longer => "The fruit stays too wet. Try longer intervals, more heat or more fresh air."
    :try_shorter => "The fruit gets too dry. Try shorter intervals or less heat."
  }
}
