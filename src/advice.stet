// Says what to try next, when no interval was workable.
import ./plan { Limits, Minutes, Plan }
import ./trial { Trial }
import ./verdict { Fault, has_fault }

pub type Advice =
  | goes_in_too_hot
  | goes_in_too_dry
  | cool_the_air
  | try_between_or_cool(Minutes, Minutes)
  | try_between(Minutes, Minutes)
  | sort_the_sizes
  | try_longer
  | try_stronger_burner
  | try_shorter

// Trouble that's there before the fruit goes in comes first, since the rows would only mislead.
pub fn suggest(plan: Plan, trials: [Trial]) -> Advice? {
  spec is_hot = plan.outside.celsius > plan.limits.max_fruit_celsius
  spec is_dry = plan.fruit.start_moisture_percent < plan.limits.min_moisture_percent
  claim (result == :goes_in_too_hot) == is_hot
  claim (result == :goes_in_too_dry) == (is_dry and not is_hot)
  claim if not is_hot and not is_dry { result == from_trials(plan.limits, trials) }

  // The rest is rule 10 of NOTES.md. The packer is never told to add heat or time when fruit is
  // already too hot.
  claim if result is some(advice) and adds_heat_or_time(advice) {
    every trial in trials {
      if trial.is_steady { stays_cool(plan.limits, trial) }
    }
  }

  // Nor to add heat or fresh air when the burner has no more to give.
  claim if result is some(advice) and adds_heat_or_fresh_air(advice) {
    any trial in trials {
      is_longest_settled(trials, trial) and not trial.is_burner_at_limit
    }
  }

  // Nor are they sent to look above an interval that overheats the fruit before it's too dry.
  claim if result is some(:try_between(shorter, _) | :try_between_or_cool(shorter, _)) {
    every trial in trials {
      if trial.minutes == shorter { not calls_for_cooler_air(plan.limits, trial) }
    }
  }

  if plan.outside.celsius > plan.limits.max_fruit_celsius {
    :goes_in_too_hot
  } else if plan.fruit.start_moisture_percent < plan.limits.min_moisture_percent {
    :goes_in_too_dry
  } else {
    from_trials(plan.limits, trials)
  }
}

// The first advice that the rows that settled point to, if any. Rows are found by their minutes, so
// the trials may come in any order.
fn from_trials(limits: Limits, trials: [Trial]) -> Advice? {
  claim if result is some(advice) { has_its_reason(limits, trials, advice) }
  claim (result is some(:cool_the_air | :try_between_or_cool(_, _)))
    == any trial in trials { calls_for_cooler_air(limits, trial) }

  for_overheating(limits, trials)
    else for_uneven_sizes(limits, trials)
    else for_wet_to_dry(limits, trials)
    else for_all_wet_or_all_dry(limits, trials)
}

fn for_overheating(limits: Limits, trials: [Trial]) -> Advice? {
  claim (result is not none) == any trial in trials { calls_for_cooler_air(limits, trial) }

  // A row that's also too dry doesn't count, since a shorter interval may work.
  hot_rows = trials.filter(row => shows(limits, row, :too_hot) and not shows(limits, row, :too_dry))
  hot = try hot_rows.min_by(row => row.minutes)
  before = settled_before(trials, hot) else return :cool_the_air

  // An interval between these two may dry the fruit before it overheats.
  has_room = shows_only(limits, before, :too_wet)
    and shows_only(limits, hot, :too_hot)
    and hot.minutes - before.minutes > 1
  prove has_room == goes_from_wet_to_hot(limits, trials, before, hot)
  if has_room { :try_between_or_cool(before.minutes, hot.minutes) } else { :cool_the_air }
}

fn for_uneven_sizes(limits: Limits, trials: [Trial]) -> Advice? {
  is_uneven = trials.any(row => shows(limits, row, :too_wet) and shows(limits, row, :too_dry))
  if is_uneven { :sort_the_sizes } else { none }
}

fn for_wet_to_dry(limits: Limits, trials: [Trial]) -> Advice? {
  dry_rows = trials.filter(row => is_dry_after_wet(limits, trials, row))
  dry = try dry_rows.min_by(row => row.minutes)
  wet = settled_before(trials, dry) else panic("it was chosen for the row before it")
  :try_between(wet.minutes, dry.minutes)
}

// Whether this row is too dry, the one before is too wet, and there's a minute to try between them.
fn is_dry_after_wet(limits: Limits, trials: [Trial], row: Trial) -> Bool {
  shows(limits, row, :too_dry)
    and settled_before(trials, row) is some(before)
    and shows(limits, before, :too_wet)
    and row.minutes - before.minutes > 1
}

fn for_all_wet_or_all_dry(limits: Limits, trials: [Trial]) -> Advice? {
  settled = trials.filter(row => row.is_steady)
  longest = try settled.max_by(row => row.minutes)
  if settled.all(row => shows(limits, row, :too_wet)) {
    if longest.is_burner_at_limit { :try_stronger_burner } else { :try_longer }
  } else if settled.all(row => shows(limits, row, :too_dry)) {
    :try_shorter
  } else {
    none
  }
}

// The longest row that settled and is shorter than `later`.
fn settled_before(trials: [Trial], later: Trial) -> Trial? {
  trials.filter(row => row.is_steady and row.minutes < later.minutes).max_by(row => row.minutes)
}

// A row that never settled shows no fault, since its figures can't be trusted.
fn shows(limits: Limits, trial: Trial, fault: Fault) -> Bool {
  trial.is_steady and trial.sizes.any(exit => has_fault(limits, exit, fault))
}

fn shows_only(limits: Limits, trial: Trial, fault: Fault) -> Bool {
  Fault.all.all(other => shows(limits, trial, other) == (other == fault))
}

// What the rows have to show for each piece of advice to be given.
spec fn has_its_reason(limits: Limits, trials: [Trial], advice: Advice) -> Bool {
  match advice {
    // Only the plan can show these.
    :goes_in_too_hot | :goes_in_too_dry => false

    // Cooler air is never the only advice where an interval that wasn't tried may work.
    :cool_the_air => (any trial in trials { calls_for_cooler_air(limits, trial) })
      and if are_distinct(trials) {
        every wet in trials {
          every hot in trials { not goes_from_wet_to_hot(limits, trials, wet, hot) }
        }
      }

    :try_between_or_cool(shorter, longer) => any wet in trials {
      any hot in trials {
        wet.minutes == shorter
          and hot.minutes == longer
          and goes_from_wet_to_hot(limits, trials, wet, hot)
      }
    }

    :try_between(shorter, longer) => longer - shorter > 1
      and (any trial in trials { trial.minutes == shorter and ends_wet(limits, trial) })
      and any trial in trials { trial.minutes == longer and ends_dry(limits, trial) }

    :sort_the_sizes => any trial in trials { ends_wet(limits, trial) and ends_dry(limits, trial) }

    :try_longer => all_end_wet(limits, trials) and any trial in trials {
      is_longest_settled(trials, trial) and not trial.is_burner_at_limit
    }

    :try_stronger_burner => all_end_wet(limits, trials) and any trial in trials {
      is_longest_settled(trials, trial) and trial.is_burner_at_limit
    }

    :try_shorter => all_end_dry(limits, trials) and any trial in trials { trial.is_steady }
  }
}

spec fn stays_cool(limits: Limits, trial: Trial) -> Bool {
  every exit in trial.sizes { exit.peak_celsius <= limits.max_fruit_celsius }
}

spec fn ends_wet(limits: Limits, trial: Trial) -> Bool {
  trial.is_steady
    and not every exit in trial.sizes { exit.moisture_percent <= limits.max_moisture_percent }
}

spec fn ends_dry(limits: Limits, trial: Trial) -> Bool {
  trial.is_steady
    and not every exit in trial.sizes { exit.moisture_percent >= limits.min_moisture_percent }
}

spec fn all_end_wet(limits: Limits, trials: [Trial]) -> Bool {
  every trial in trials {
    if trial.is_steady { ends_wet(limits, trial) and not ends_dry(limits, trial) }
  }
}

spec fn all_end_dry(limits: Limits, trials: [Trial]) -> Bool {
  every trial in trials {
    if trial.is_steady { ends_dry(limits, trial) and not ends_wet(limits, trial) }
  }
}

// It settled, with some size too hot and none too dry.
spec fn calls_for_cooler_air(limits: Limits, trial: Trial) -> Bool {
  trial.is_steady
    and not stays_cool(limits, trial)
    and every exit in trial.sizes { exit.moisture_percent >= limits.min_moisture_percent }
}

// `hot` is the shortest row that calls for cooler air, and isn't too wet. `wet` is the settled row
// just before it, and is too wet and nothing else. There's a minute to try between them.
spec fn goes_from_wet_to_hot(limits: Limits, trials: [Trial], wet: Trial, hot: Trial) -> Bool {
  calls_for_cooler_air(limits, hot)
    and not ends_wet(limits, hot)
    and ends_wet(limits, wet)
    and not ends_dry(limits, wet)
    and stays_cool(limits, wet)
    and hot.minutes - wet.minutes > 1
    and every trial in trials {
      if trial.is_steady and trial.minutes < hot.minutes {
        trial.minutes <= wet.minutes and not calls_for_cooler_air(limits, trial)
      }
    }
}

// No interval was tried twice, as `trial.run_all` ensures.
spec fn are_distinct(trials: [Trial]) -> Bool {
  every one in trials {
    every other in trials {
      if one.minutes == other.minutes { identical(one, other) }
    }
  }
}

spec fn is_longest_settled(trials: [Trial], longest: Trial) -> Bool {
  longest.is_steady and every trial in trials {
    if trial.is_steady { trial.minutes <= longest.minutes }
  }
}

// Every case is listed, so that new advice has to be put on one side or the other.
spec fn adds_heat_or_time(advice: Advice) -> Bool {
  match advice {
    :try_longer | :try_stronger_burner => true
    :goes_in_too_hot | :goes_in_too_dry | :try_between_or_cool(_, _) => false
    :cool_the_air | :try_between(_, _) | :sort_the_sizes | :try_shorter => false
  }
}

spec fn adds_heat_or_fresh_air(advice: Advice) -> Bool {
  match advice {
    :try_longer => true
    :goes_in_too_hot | :goes_in_too_dry | :try_between_or_cool(_, _) | :try_stronger_burner => false
    :cool_the_air | :try_between(_, _) | :sort_the_sizes | :try_shorter => false
  }
}

pub fn Advice.sentence(self) -> Text {
  claim (self == :goes_in_too_hot) == result.contains("goes in hotter")
  claim (self == :goes_in_too_dry) == result.contains("goes in drier")
  claim (self == :cool_the_air) == result.ends_with("Try cooler air.")
  claim (self is :cool_the_air | :try_between_or_cool(_, _)) == result.contains("cooler air")
  claim (self == :sort_the_sizes) == result.contains("Dry them apart")
  claim (self == :try_shorter) == result.contains("shorter intervals")
  claim (self == :try_stronger_burner) == result.contains("the burner is at its limit")
  claim adds_heat_or_time(self) == (result.contains("more heat") or result.contains("longer"))
  claim adds_heat_or_fresh_air(self)
    == (result.contains("more heat") or result.contains("fresh air"))
  claim if self is :try_between(shorter, longer) {
    result.ends_with(
      "between " + signed_decimal(shorter) + " and " + signed_decimal(longer) + " minutes."
    )
  }

  claim if self is :try_between_or_cool(shorter, longer) {
    result.ends_with(
      "between "
        + signed_decimal(shorter)
        + " and "
        + signed_decimal(longer)
        + " minutes, or else cooler air."
    )
  }

  match self {
    :goes_in_too_hot =>
      "The fruit goes in hotter than its limit. Check the outside temperature and the limits."
    :goes_in_too_dry =>
      "The fruit goes in drier than the range. Check its starting moisture and the limits."
    :cool_the_air => "The fruit overheats by the time it's dry. Try cooler air."
    :try_between_or_cool(shorter, longer) => {
      // The claims above say which words a sentence lacks. This one has numbers in it, and is too
      // long for the prover to search unaided. So its words are named, to pass them to the lemma.
      start = "The fruit goes from too wet to too hot. Try smaller steps between "
      end = " minutes, or else cooler air."
      proof numbers_add_no_words(start, shorter, longer, end)
      "{start}{shorter} and {longer}{end}"
    }
    :try_between(shorter, longer) => "Try smaller steps between {shorter} and {longer} minutes."
    :sort_the_sizes =>
      "Some sizes are too dry while others are still too wet. Dry them apart, or reuse more air."
    :try_longer => "The fruit stays too wet. Try longer intervals, more heat or more fresh air."
    :try_stronger_burner => "The fruit stays too wet, and the burner is at its limit. Try longer intervals or a stronger burner."
    :try_shorter => "The fruit gets too dry. Try shorter intervals or less heat."
  }
}

// Words without digits can only be found before, between or after the two numbers.
proof fn numbers_add_no_words(start: [u8], shorter: Minutes, longer: Minutes, end: [u8]) {
  claim every words: [u8] {
    if has_no_digits(words)
        and (start + signed_decimal(shorter) + " and " + signed_decimal(longer) + end).contains(
          words
        ) {
      start.contains(words) or " and ".bytes.contains(words) or end.contains(words)
    }
  } by {
    number_adds_no_words(start, shorter, " and ", words)
    number_adds_no_words(start + signed_decimal(shorter) + " and ", longer, end, words)
  }
}

proof fn number_adds_no_words(left: [u8], number: Minutes, right: [u8], words: [u8]) {
  claim if has_no_digits(words) and (left + signed_decimal(number) + right).contains(words) {
    left.contains(words) or right.contains(words)
  }
}

spec fn has_no_digits(words: [u8]) -> Bool {
  every byte in words { not '0' <= byte <= '9' }
}
