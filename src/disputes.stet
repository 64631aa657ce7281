// Judges each group of a review, and keeps those that the report has to mention.
import ./acceptance { Acceptance, Exception, exceptions_for }
import ./patterns { Subject }
import ./review { Review }
import ./rule { Group, Observation }
import ./verdict { Verdict }

// A group that's reported, or has variants that were hidden, or both. `used` has the acceptances
// that hid them.
pub data Dispute {
  subject: read Subject,
  group: read Group,
  verdict: Verdict,
  used: List<Acceptance>,
}

pub fn find_disputes(review: Review, acceptances: [Acceptance]) -> List<Dispute> {
  from review

  var disputes = List<Dispute>()
  for pattern in review.patterns {
    exceptions = exceptions_for(acceptances, review.topic(pattern.subject), review.axes)
    for group in pattern.rule.groups {
      if group.is_unanimous() { continue }
      verdict = Verdict(group, exceptions, review.tolerance)
      if not verdict.is_reported and verdict.hidden.is_empty() { continue }
      used = acceptances_covering(verdict.hidden, exceptions)
      disputes.push(Dispute { subject: pattern.subject, group, verdict, used })
    }
  }

  disputes
}

fn acceptances_covering(members: [Observation], exceptions: [Exception]) -> List<Acceptance> {
  exceptions.filter_map(it => {
    if members.any(member => it.covers(member)) { it.acceptance } else { none }
  })
}
