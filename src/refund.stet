// What the outage policy allows for one gap.
import ./gap { Gap }
import ./millis { Millis }
import ./paper { Policy }

// Why a gap got the refund that it did.
pub table Verdict | reason: Str {
  granted         | "the policy covers it"
  capped          | "that is the most that the policy allows"
  not_covered     | "the policy doesn't cover this cause"
  too_short       | "it was too short"
  allowance_spent | "no allowance was left"
  unverifiable    | "its length can't be trusted"
  no_spares       | "there were too few spare questions"
  too_late        | "the exam would have ended even with a refund"
  turned_down     | "the student kept their questions"
}

pub data Refund { time: Millis = 0, verdict: Verdict }

pub fn allowed(policy: Policy, gap: Gap, allowance_left: Millis) -> Refund {
  claim result.time
    == if gap.evidence is not :lower_bound
        and policy.causes.has(gap.cause)
        and gap.outage >= policy.min_length {
          min(gap.outage, min(policy.max_each, allowance_left))
        } else {
          0
        }

  // Nobody comes back from an outage with more time than they had before it.
  claim result.time <= gap.length and result.time <= allowance_left

  // The reason that the student and the instructor are given is true.
  claim match result.verdict {
    :granted => 0 < result.time and result.time == gap.outage
    :capped => result.time < gap.outage and result.time == min(policy.max_each, allowance_left)
    :not_covered => not policy.causes.has(gap.cause)
    :too_short => gap.outage < max(policy.min_length, 1)
    :allowance_spent => allowance_left == 0
    :unverifiable => gap.evidence is :lower_bound
    :no_spares | :too_late | :turned_down => false  // Only the sitting can tell these.
  }

  if gap.evidence is :lower_bound { return Refund { verdict: :unverifiable } }
  if not policy.causes.has(gap.cause) { return Refund { verdict: :not_covered } }
  if gap.outage < policy.min_length or gap.outage == 0 { return Refund { verdict: :too_short } }
  if allowance_left == 0 { return Refund { verdict: :allowance_spent } }

  limit = min(policy.max_each, allowance_left)
  if gap.outage > limit { return Refund { time: limit, verdict: :capped } }
  Refund { time: gap.outage, verdict: :granted }
}
