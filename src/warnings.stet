// Words a spotting that's coming. Every reply that foretells one gets its sentences here.
import ./forecast { Spotting }
import ./octopus { Octopus, Step }
import ./places
import ./reef { Reef }

// Ends the reply to orders that have just been planned.
pub fn after_orders(me: Octopus, reef: Reef, now: Size) -> Text {
  claim result.is_empty() == forecast.is_safe_for_ever(me, me.plan, reef, now)
  claim result.starts_with("Warning: ") != forecast.is_safe(me, me.plan, reef, now)

  match forecast.fate(me, [], reef, now) {
    :spotted_on_the_way(it) => warning(it)
    :gets_through(_, some(it)) => if_still(it)
    :gets_through(_, none) => ""
  }
}

// Keeping still is now the whole plan, so any spotting gets a full warning.
pub fn after_stop(me: Octopus, reef: Reef, now: Size) -> Text {
  claim result.is_empty() == forecast.is_safe_for_ever(me, me.plan, reef, now)

  if forecast.fate(me, [], reef, now).first_spotting() is some(it) { warning(it) } else { "" }
}

// What `try` makes of steps that would come after the plan.
pub fn verdict(me: Octopus, steps: [Step], reef: Reef, now: Size) -> Text {
  match forecast.fate(me, steps, reef, now) {
    :spotted_on_the_way(it) => "{who_where_and_when(it)}.\n"
    :gets_through(alarm, later) => "You get through, with an alarm of {alarm}."
      + if later is some(it) { " {if_still(it)}" } else { "\n" }
  }
}

pub fn who_where_and_when(spotting: Spotting) -> Text {
  "{spotting.grouper.title} spots you on {places.title(spotting.place)} in {tick_count(spotting)}"
}

fn warning(spotting: Spotting) -> Text { "Warning: {who_where_and_when(spotting)}.\n" }

fn if_still(spotting: Spotting) -> Text {
  "If you then keep still, {spotting.grouper.title} spots you {tick_count(spotting)} from now.\n"
}

fn tick_count(spotting: Spotting) -> Text { spotting.ticks.with_noun("tick", "ticks") }
