// Which loggers an incident expects, and whether it still has to wait for any of them.
import ./incidents { Incident }
import ./policy { Policy }
import ./retirement { Retirement }
import ./spans { Span, is_in_any, share_a_moment }

// What a look at one logger found. `saved` has the spans of its latest pass.
pub data Look { logger: Text, is_running: Bool, saved: List<Span>, retirement: Retirement? }

// Retiring a logger doesn't take it out of the past, or out of an incident that was open. Its
// pieces are dated after its retirement only if the clock was set back in between.
fn Look.is_expected(self, incident: Incident) -> Bool {
  retirement = @retirement else return true
  @is_running
    or incident.window.from <= retirement.at
    or incident.triggers.any(trigger => retirement.came_after(trigger))
    or retirement.handed_over.any(span => span.overlaps(incident.window))
}

pub data Attendance { logger: Text, is_running: Bool, has_answered: Bool }

fn attend(
  logger: Str,
  is_running: Bool,
  saved: [Span],
  incident: Incident,
  policy: Policy,
) -> Attendance {
  claim result.logger == logger and result.is_running == is_running

  // A logger has answered once its pieces leave out no moment until the incident closes.
  claim result.has_answered == every t: Moment {
    if incident.window.from <= t < incident.closes_at(policy) { is_in_any(t, saved) }
  }

  Attendance { logger, is_running, has_answered: incident.wanted(policy).is_covered_by(saved) }
}

spec fn is_among(attendance: [Attendance], look: Look) -> Bool {
  any one in attendance {
    one.logger == look.logger and one.is_running == look.is_running
  }
}

pub fn call_roll(looks: [Look], incident: Incident, policy: Policy) -> List<Attendance> {
  // Only a logger that's retired and not running is left out, and only if the window begins later.
  claim every look in looks {
    is_among(result, look)
      or (not look.is_running
        and look.retirement is some(retirement)
        and retirement.at < incident.window.from)
  }

  // Even then, nothing that it handed over is lost.
  claim every look in looks {
    if look.retirement is some(retirement) {
      every span in retirement.handed_over {
        if share_a_moment(span, incident.window) { is_among(result, look) }
      }
    }
  }

  // Nor is it left out of an incident that was open when it was retired, whatever the clock said.
  claim every look in looks {
    if look.retirement is some(retirement) {
      every trigger in incident.triggers {
        if retirement.came_after(trigger) { is_among(result, look) }
      }
    }
  }

  // Any other retired logger is left out.
  claim every one in result {
    any look in looks {
      look.logger == one.logger
        and if not look.is_running and look.retirement is some(retirement) {
          incident.window.from <= retirement.at
            or (any trigger in incident.triggers { retirement.came_after(trigger) })
            or any span in retirement.handed_over { share_a_moment(span, incident.window) }
        }
    }
  }

  looks
    .filter(look => look.is_expected(incident))
    .map(look => attend(look.logger, look.is_running, look.saved, incident, policy))
}

pub fn may_seal(attendance: [Attendance], is_overdue: Bool) -> Bool {
  // A running logger gets its whole grace period, and nobody holds an incident open for longer.
  claim result
    == (is_overdue or not any one in attendance { one.is_running and not one.has_answered })

  is_overdue or attendance.all(one => one.has_answered or not one.is_running)
}
