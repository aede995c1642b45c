// Asking neighbors for their answers. Anyone who is asked has 14 days from then. Whether they're
// also mailed depends on what asked them:
// - A naming or a change of limits doesn't mail someone who already owed an answer on that file.
// - A revision mails everyone whom it asks, since the fence is no longer the one that they saw.
// - Enabling an account mails it too, since it owed nothing while it was disabled.
import server/backend { Tx }
import server/members { Members }
import ../share/file { FenceFile }
import ../share/revision { Plan }
import ../share/section { Resident, Terms, lists, neighbors_with }
import ../share/zoning { Limits }
import ./account
import ./dues { Deadlines }
import ./file_rules
import ./notices
import ./terms

// Whom one change asks about one file. Those who are `already_told` aren't mailed again.
pub type Round { asked: List<Resident>, already_told: List<Resident> = [] }

// Gives everyone who is asked their time, and mails those who haven't been told.
pub fn ask(edit deadlines: Deadlines, edit tx: Tx, file_id: Str, round: Round) {
  // For the rules' proofs (state_rules.stet).
  claim identical(tx.members, old tx.members)
  claim dues.only_restarts(old deadlines, deadlines, file_id, tx.now)
  claim if succeeds {
    every id: Text {
      if lists(round.asked, id) { dues.is_restarted(deadlines, file_id, id, tx.now) }
    }
  }

  dues.restart(edit deadlines, file_id, round.asked, tx.now)
  untold = round.asked.filter(neighbor => not round.already_told.any(it => it.id == neighbor.id))
  notices.add_each(edit tx, untold, file_id, :asked)
}

// The neighbor who has just been named beside the section `at`, if it needs their answer.
pub fn by_naming(
  before: FenceFile,
  after: FenceFile,
  at: Int,
  limits: Limits?,
  accounts: Members,
) -> Round {
  proved require 0 <= at < after.sections.size and after.sections.size == before.sections.size
  proved require every i, section in after.sections { i == at or section == before.sections[i] }
  claim file_rules.change_gives_time(before, after, limits, id => result.covers(id, accounts))

  judged_by = terms.of(after, limits, accounts)
  Round {
    asked: neighbors_with(:owed, [after.sections[at]], judged_by),
    already_told: before.owing(judged_by),
  }
}

// Those whom filing `plan` asks, again or for the first time. `after` is only for the claim.
pub fn by_revision(
  before: FenceFile,
  after: FenceFile,
  plan: Plan,
  limits: Limits?,
  accounts: Members,
) -> Round {
  proved require before.closing is none and after.sections == revision.revise(before.sections, plan)
  claim file_rules.change_gives_time(before, after, limits, id => result.covers(id, accounts))

  Round { asked: revision.asked_by(before.sections, plan, terms.of(before, limits, accounts)) }
}

// Those whose sections of an open file start to need their answer under the `entered` limits.
pub fn by_limits(
  file: FenceFile,
  old_limits: Limits?,
  entered: Limits,
  accounts: Members,
) -> Round {
  claim file_rules.limits_give_time(file, old_limits, entered, id => result.covers(id, accounts))

  was = terms.of(file, old_limits, accounts)
  were_lawful = file.sections.filter(section => not section.breaks(old_limits))
  Round {
    asked: neighbors_with(:owed, were_lawful, Terms { ..was, limits: entered }),
    already_told: file.owing(was),
  }
}

// The account that has just been enabled, if it's among those who are `owing` on the file.
pub fn by_enabling(user_id: Str, owing: [Resident]) -> Round {
  Round { asked: owing.filter(neighbor => neighbor.id == user_id) }
}

// ## For claims

// Whether this neighbor is asked now, or else will be when their account is enabled.
spec fn Round.covers(self, user_id: Str, accounts: Members) -> Bool {
  lists(@asked, user_id) or account.is_disabled(accounts, user_id)
}
