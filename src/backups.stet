// When staff may ring a pet's backup contact in place of its owner.
import ../share/profile { Backup, Profile }
import ./alerts { Alert }
import ./call_rule
import ./state { Call }

// `due` has the pet's reasons, and `made` its stay's calls.
pub fn offered(pet: Profile, due: [Alert], made: [Call]) -> Backup? {
  spec may_ring = any alert in due {
    call_rule.was_tried_twice(made, alert.condition.sign, alert.evidence)
  }

  claim result == if may_ring { pet.backup } else { none }

  backup = try pet.backup
  if due.any(alert => was_tried_twice(alert, made)) { some(backup) } else { none }
}

fn was_tried_twice(alert: Alert, made: [Call]) -> Bool {
  claim result == call_rule.was_tried_twice(made, alert.condition.sign, alert.evidence)

  missed = made.filter(call => call.is_missed_by_owner(alert.condition.sign, alert.evidence))
  first = missed.min_by(call => call.at) else return false
  missed.any(call => call.at - first.at >= 30m)
}
