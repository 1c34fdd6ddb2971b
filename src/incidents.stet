// Which triggers share an incident.
//
// The grouping is never stored. Every process works it out from the triggers that are waiting, so
// they all agree without talking to each other.
import ./policy { Policy }
import ./spans { Span }
import ./trigger_names { Id }

// Anything that gives the time of a fault. Triggers are grouped for sealing, and bare times where
// there's no file to name, as for a death that may never come.
pub trait Dated { time(self) -> Moment }

// A trigger that has been picked up. The inode is its file's.
pub data Trigger { at: Moment, id: Id, inode: Int }
pub Trigger is Ordered

pub Trigger is Dated {
  fn time(self) -> Moment {
    claim result == @at

    @at
  }
}

pub Moment is Dated {
  fn time(self) -> Moment {
    claim result == self

    self
  }
}

pub data Incident<T: Dated = Trigger> { window: Span, triggers: List<T> }

// The window reaches from before the first fault to after the last, and no fault is outside those.
spec fn Incident.fits_its_triggers(self, policy: Policy) -> Bool {
  first = @triggers.first() else return false
  last = @triggers.last() else return false
  @window.from == first.time() - policy.before
    and @window.to == last.time() + policy.after
    and every trigger in @triggers { first.time() <= trigger.time() <= last.time() }
}

// Each fault asks for time that overlaps the time of the fault before it.
spec fn form_a_chain<T: Dated>(triggers: [T], policy: Policy) -> Bool {
  every i in 1..triggers.size {
    triggers[i].time() - policy.before < triggers[i - 1].time() + policy.after
  }
}

spec fn are_apart<T: Dated>(earlier: Span, later: Incident<T>, policy: Policy) -> Bool {
  first = later.triggers.first() else return false
  first.time() - policy.before >= earlier.to
    or first.time() + policy.after - earlier.from > policy.max_length
}

// Returns true if a fault at this time widens `window`, which began with an earlier fault.
fn joins(fault: Moment, window: Span, policy: Policy) -> Bool {
  wanted = policy.window_around(fault)
  wanted.from < window.to and wanted.to - window.from <= policy.max_length
}

// Returns the incidents of these triggers, earliest first.
pub fn group<T: Dated + Ordered + Copy>(triggers: [T], policy: Policy) -> List<Incident<T>> {
  // Every trigger is in exactly one incident.
  claim is_permutation(result.flat_map(incident => incident.triggers), triggers)
  claim every incident in result { incident.fits_its_triggers(policy) }
  claim every incident in result { incident.window.length() <= policy.max_length }

  // Nobody's trigger is cut short: its incident spans all the time that it asked for.
  claim every trigger in triggers {
    any incident in result {
      incident.triggers.has(trigger)
        and incident.window.from <= trigger.time() - policy.before
        and trigger.time() + policy.after <= incident.window.to
    }
  }

  // Faults that have nothing to do with each other don't share an incident.
  claim every incident in result { form_a_chain(incident.triggers, policy) }

  // A new incident begins only if the last one is over, or would get too long.
  claim every i in 1..result.size { are_apart(result[i - 1].window, result[i], policy) }

  // The first sort settles ties, so that every process gets the same order.
  var in_order = triggers.sorted()
  in_order.sort_by(trigger => trigger.time())

  var incidents = List<Incident<T>>()
  for done, trigger in in_order {
    invariant incidents.flat_map(incident => incident.triggers) == in_order[..done]
    invariant every incident in incidents { incident.fits_its_triggers(policy) }

    spec earlier = incidents
    wanted = policy.window_around(trigger.time())
    if edit incidents.last() is some(latest) and joins(trigger.time(), latest.window, policy) {
      latest.window.to = wanted.to
      latest.triggers.push(trigger)
      spec rest = earlier[..earlier.size - 1]
      prove earlier == rest + [earlier[earlier.size - 1]]
      prove incidents == rest + [incidents[incidents.size - 1]]
    } else {
      incidents.push(Incident { window: wanted, triggers: [trigger] })
    }
  }

  proof each_has_its_incident(triggers, incidents)
  incidents
}

proof fn each_has_its_incident<T: Dated + Equal + Copy>(triggers: [T], incidents: [Incident<T>]) {
  require is_permutation(incidents.flat_map(incident => incident.triggers), triggers)
  claim every trigger in triggers {
    any incident in incidents { incident.triggers.has(trigger) }
  }
}

// Returns the time from which no new fault can widen the incident. That's usually after its window
// ends, because a trigger reaches back in time.
pub fn Incident.closes_at(self, policy: Policy) -> Moment {
  claim @window.to <= result <= @window.to + policy.before

  stops_overlapping = @window.to + policy.before
  stops_fitting = @window.from + (policy.max_length - policy.after) + 1us
  max(@window.to, min(stops_overlapping, stops_fitting))
}

// Returns the time that each logger has to account for. It runs until the incident closes, so the
// last contributor knows that the incident can't grow any more.
pub fn Incident.wanted(self, policy: Policy) -> Span {
  Span { from: @window.from, to: @closes_at(policy) }
}

// Returns the spans that these triggers' incidents ask each logger for.
pub fn requests<T: Dated + Ordered + Copy>(triggers: [T], policy: Policy) -> List<Span> {
  group(triggers, policy).map(incident => incident.wanted(policy))
}

// Sealing an incident after it closes never shuts out a trigger that's raised on time. The second
// requirement leaves out faults at the very end of Moment's range, 18,000 years from now.
pub proof fn nothing_joins_after_closing(incident: Incident, fault: Moment, policy: Policy) {
  require fault >= incident.closes_at(policy), fault + policy.after > fault + (policy.after - 1us)
  claim not joins(fault, incident.window, policy)
}
