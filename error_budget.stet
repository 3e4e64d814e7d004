// Follows a whole burn-in: its tallies, and the events that were left out of them.

pub module

must be proved
must only panic explicitly

import ./tally { Event, Layout, Location, Outcome, Tally }
import ./verdict { Budget, judge }

// How many lines of the logs had an event that wasn't counted, by the reason.
pub data Uncounted { repeated: Size = 0, conflicting: Size = 0, outside_layout: Size = 0 }

fn Uncounted.note(edit self, outcome: Outcome) {
  match outcome {
    :counted => {}
    :repeated => @repeated += 1
    :conflict(_) => @conflicting += 1
    :outside_layout => @outside_layout += 1
  }
}

// Whether real errors may be missing from the tallies. Plain repeats are normal, as logs overlap.
pub fn Uncounted.may_hide_errors(self) -> Bool { @conflicting > 0 or @outside_layout > 0 }

pub spec fn is_in(layout: Layout, at: Location) -> Bool {
  layout.get(at.slot) is some(ranks) and ranks.has(at.rank)
}

// The errors that a stream stands for. Of its events in the layout, they're the first with each
// sequence number.
pub spec fn errors_in(layout: Layout, events: [Event]) -> [Event] {
  // No error is missed, made up or counted twice.
  claim every event in events {
    if is_in(layout, event.location) {
      any error in result { error.sequence == event.sequence }
    }
  }

  claim every error in result { events.has(error) and is_in(layout, error.location) }
  claim every i in 0..result.size {
    every j in 0..i { result[i].sequence != result[j].sequence }
  }

  last = events.last() else return []
  earlier = errors_in(layout, events[..events.size - 1])
  is_new = every error in earlier { error.sequence != last.sequence }
  if is_in(layout, last.location) and is_new { earlier + [last] } else { earlier }
}

pub type BurnIn {
  pub readonly tally: Tally,
  pub readonly uncounted: Uncounted,
  // All that it has been given. Only claims read these, so they take no memory.
  pub readonly layout: ProofOnly<Layout>,
  pub readonly events: ProofOnly<List<Event>>,
}
  // The tally has the layout's ranks, and its entries are the stream's errors.
  claim every at: Location { (@tally.errors_at(at) is not none) == is_in(@layout, at) }
  claim every error in @errors() { @is_counted(error) }
  claim every sequence, at in @tally.counted {
    any error in @errors() { error.sequence == sequence and error.location == at }
  }

  // The machine's tally and each rank's are the number of the stream's errors there.
  claim @tally.errors == @errors().size
  claim every at: Location {
    if @tally.errors_at(at) is some(errors) {
      errors == @errors().count(error => error.location == at)
    }
  }

  // An event in the layout is only left out if its sequence number is counted.
  claim every event in @events {
    if is_in(@layout, event.location) { @tally.counted.has(event.sequence) }
  }

  // Each event is in exactly one of the four figures, and it's the right one.
  claim @uncounted.outside_layout == @events.count(event => not is_in(@layout, event.location))
  claim @uncounted.conflicting
    == @events.count(event => is_in(@layout, event.location) and not @is_counted(event))
  claim @events.size
    == @tally.errors + @uncounted.repeated + @uncounted.conflicting + @uncounted.outside_layout

pub spec fn BurnIn.errors(self) -> [Event] { errors_in(@layout, @events) }

// Whether this event's sequence number is counted in the rank that it names.
pub spec fn BurnIn.is_counted(self, event: Event) -> Bool {
  @tally.counted.get(event.sequence) == event.location
}

pub fn BurnIn.new(layout: Layout) -> BurnIn {
  claim identical(result.layout, layout) and result.events.is_empty()

  BurnIn {
    tally: Tally.new(layout),
    uncounted: Uncounted {},
    layout: proof_only(layout),
    events: proof_only([]),
  }
}

pub fn BurnIn.record(edit self, event: Event) -> Outcome {
  claim identical(@layout, old @layout) and @events == old @events + [event]

  // The caller is told of each event that's outside the layout, or is left out for a conflict.
  claim (result is :outside_layout) == not is_in(@layout, event.location)
  claim (result is :counted | :repeated) == @is_counted(event)

  spec was = old self
  spec earlier = @errors()
  prove @tally.counted.has(event.sequence)
    == any error in earlier { error.sequence == event.sequence }
  outcome = @tally.record(event)
  @uncounted.note(outcome)
  @events = proof_only(@events + [event])
  prove @events[..@events.size - 1] == was.events
  prove @errors() == if outcome is :counted { earlier + [event] } else { earlier }
  prove every sequence: u64 {
    sequence == event.sequence or @tally.counted.get(sequence) == was.tally.counted.get(sequence)
  }

  outcome
}

// Whether a stream has more errors than a budget allows, in the machine or in some rank.
pub spec fn is_over(errors: [Event], budget: Budget) -> Bool {
  errors.size > budget.machine or any error in errors {
    errors.count(other => other.location == error.location) > budget.rank
  }
}

// A machine is rejected exactly when its stream of events is over budget.
pub proof fn verdict_follows_the_stream(burn_in: BurnIn, budget: Budget) {
  claim (judge(burn_in.tally, budget) is :reject(_)) == is_over(burn_in.errors(), budget)
}

// There's no warning exactly when every event is counted, in the rank that it names.
pub proof fn no_error_is_hidden(burn_in: BurnIn) {
  claim burn_in.uncounted.may_hide_errors()
    == any event in burn_in.events { not burn_in.is_counted(event) }
}

// Whatever a later log holds, it can't take back an error, or save a machine that's over budget.
pub proof fn later_events_undo_nothing(
  layout: Layout,
  events: [Event],
  later: [Event],
  budget: Budget,
) {
  claim errors_in(layout, events).is_prefix_of(errors_in(layout, events + later))
  claim if is_over(errors_in(layout, events), budget) {
    is_over(errors_in(layout, events + later), budget)
  }
}

// Logs that overlap can't condemn good memory: events that were seen before add no errors.
pub proof fn repeats_add_nothing(layout: Layout, events: [Event], again: [Event]) {
  require every event in again { events.has(event) }

  claim errors_in(layout, events + again) == errors_in(layout, events)

  if again.last() is some(last) {
    earlier = again[..again.size - 1]
    repeats_add_nothing(layout, events, earlier)
  }
}
