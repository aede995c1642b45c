// The rules that every saved change has to keep, by subject. `State.rules` runs them all. What they
// ask of a single file is in file_rules.stet.
//
// `keeps_rule` tests a rule at each save, and the `proved require` below it makes `stet prove` show
// that no route or job can break it. To add a rule, copy one, and break it in state.tests.
//
// To show that, the prover follows each mutation through all that it calls, and a helper that loops
// or queues mail can give it so much to try that it gives up on a rule that's true. If the helper
// has claims, the prover can go by those in place of its body. So the claims and steps that are
// marked "For the rules' proofs" state the few facts that the rules need, such as that no account
// has changed. They promise a user nothing, and some helpers exist only to carry them.
import server/private_rows { Private }
import server/saved_state { Tx }
import ../share/file { Entry }
import ./allowance { Usage }
import ./file_rules { FileChange }
import ./roles
import ./state { State, contents }

// Whether every file that was added or edited passes `test`, and none was removed.
fn all_file_changes(before: State, after: State, tx: Tx, test: fn(FileChange) -> Bool) -> Bool {
  after.files.all_changes(before.files, (id, old_row, new_row) => {
    file = contents(new_row) else return false
    test(FileChange {
      id,
      before: contents(old_row),
      after: file,
      user_id: tx.user_id,
      is_clerk: roles.is_clerk(tx.role),
    })
  })
}

// ## People's names

pub fn for_names(before: State, after: State, edit tx: Tx) {
  kept_own_name = tx.keeps_rule(
    "only a clerk can set someone else's name",
    after.names.all_changes(before.names, (id, _, _) => id == tx.user_id)
      or roles.is_clerk(tx.role),
  )
  proved require kept_own_name

  // A file has its own copy of each neighbor's name.
  kept_neighbors_name = tx.keeps_rule(
    "a neighbor keeps their name while they're on a file",
    after.names.all_changes(before.names, (id, old_name, new_name) => {
      old_name is none or new_name == old_name or after.files.count_by(it => it.neighbor, id) == 0
    }),
  )
  proved require kept_neighbors_name
}

// ## The limits

pub fn for_limits(before: State, after: State, edit tx: Tx) {
  kept_set_by_clerk = tx.keeps_rule(
    "only a clerk sets the limits",
    after.limits == before.limits or roles.is_clerk(tx.role),
  )
  proved require kept_set_by_clerk

  kept_true_records = tx.keeps_rule(
    "each change of limits adds one true record, and no record is altered or lost",
    has_true_limits_history(before, after, tx),
  )
  proved require kept_true_records

  kept_no_own_application = tx.keeps_rule(
    "nobody sets the limits while an application of their own is open",
    after.limits == before.limits or not has_open_file(before, tx.user_id),
  )
  proved require kept_no_own_application
}

fn has_true_limits_history(before: State, after: State, tx: Tx) -> Bool {
  are_new_and_true = after.limits_history.all_changes(
    before.limits_history,
    (_, old_row, new_row) => {
      record = new_row else return false
      old_row is none
        and record.before == before.limits
        and after.limits == record.after
        and record.by == (after.names.get(tx.user_id) else "")
        and record.at == tx.now
    },
  )

  records_due = if after.limits == before.limits { 0 } else { 1 }
  are_new_and_true and after.limits_history.size() == before.limits_history.size() + records_due
}

fn has_open_file(db: State, user_id: Str) -> Bool {
  db.files.all().values().any(row => {
    contents(row) is some(file) and file.applicant.id == user_id and file.closing is none
  })
}

// ## A file as a whole

pub fn for_files(before: State, after: State, edit tx: Tx) {
  kept_fixed_parts = tx.keeps_rule(
    "no file is deleted or reassigned, and a closed one never changes",
    all_file_changes(before, after, tx, change => change.leaves_fixed_parts()),
  )
  proved require kept_fixed_parts

  // An applicant's list goes by the row's owner.
  kept_owner = tx.keeps_rule(
    "a file's row belongs to its applicant",
    after.files.all_changes(before.files, (_, _, row) => {
      row?.owner == contents(row)?.applicant.id
    }),
  )
  proved require kept_owner

  kept_sound = tx.keeps_rule(
    "no section is listed twice, beside its applicant, or worse than when it was answered",
    all_file_changes(before, after, tx, change => change.stays_sound()),
  )
  proved require kept_sound
}

// ## A file's sections, and who is beside them

pub fn for_sections(before: State, after: State, edit tx: Tx) {
  kept_applicants_plan = tx.keeps_rule(
    "only the applicant changes a plan, and that makes a new version",
    all_file_changes(before, after, tx, change => change.has_applicants_plan()),
  )
  proved require kept_applicants_plan

  kept_clerks_neighbors = tx.keeps_rule(
    "only a clerk changes who is beside a section, and never to the applicant",
    all_file_changes(before, after, tx, change => change.has_clerks_neighbors()),
  )
  proved require kept_clerks_neighbors
}

// ## Answers

pub fn for_answers(before: State, after: State, edit tx: Tx) {
  kept_genuine = tx.keeps_rule(
    "an answer is its neighbor's own, and ends if its section gets taller or closer",
    all_file_changes(before, after, tx, change => change.has_genuine_answers()),
  )
  proved require kept_genuine

  kept_while_it_applies = tx.keeps_rule(
    "an answer stays for as long as it applies, unless its neighbor changes it",
    all_file_changes(before, after, tx, change => change.spares_answers()),
  )
  proved require kept_while_it_applies

  kept_own_lapsed_answer = tx.keeps_rule(
    "a lapsed answer is one that the same neighbor gave for the same section",
    all_file_changes(before, after, tx, change => change.has_own_lapsed_answers()),
  )
  proved require kept_own_lapsed_answer
}

// ## Withdrawing, completing and referring

pub fn for_closing(before: State, after: State, edit tx: Tx) {
  kept_applicants_request = tx.keeps_rule(
    "only the applicant asks for a hearing or takes that back, and a revision cancels it",
    all_file_changes(before, after, tx, change => change.has_applicants_request()),
  )
  proved require kept_applicants_request

  kept_proper_closing = tx.keeps_rule(
    "only the applicant withdraws, and a clerk completes with every consent or refers on request",
    all_file_changes(before, after, tx, change => change.closes_properly(after.limits)),
  )
  proved require kept_proper_closing

  kept_enabled_neighbors = tx.keeps_rule(
    "no file is completed or referred while a neighbor that it needs is disabled",
    all_file_changes(before, after, tx, change => {
      not (change.completes() or change.refers())
        or file_rules.has_enabled_neighbors(change.after, after.limits, tx.members)
    }),
  )
  proved require kept_enabled_neighbors

  kept_all_overdue = tx.keeps_rule(
    "no file is referred before each missing answer is due",
    all_file_changes(before, after, tx, change => {
      not change.refers()
        or file_rules.is_all_overdue(change.id, change.after, after.limits, after.deadlines, tx.now)
    }),
  )
  proved require kept_all_overdue

  kept_unaccepted_noted = tx.keeps_rule(
    "a referral notes just who owes an answer and hasn't accepted their invitation",
    all_file_changes(before, after, tx, change => {
      not change.refers()
        or file_rules.are_the_unaccepted(
          after.unaccepted_at_referral.get(change.id) else [],
          change.after,
          after.limits,
          tx.members,
        )
    }),
  )
  proved require kept_unaccepted_noted

  kept_note_unchanged = tx.keeps_rule(
    "only a file's referral changes its note of who hadn't accepted",
    after.unaccepted_at_referral.all_changes(before.unaccepted_at_referral, (id, _, _) => {
      contents(before.files.get(id))?.closing is none
        and contents(after.files.get(id))?.closing?.outcome == :referred
    }),
  )
  proved require kept_note_unchanged
}

// ## A file's history

pub fn for_history(before: State, after: State, edit tx: Tx) {
  kept_whole_history = tx.keeps_rule(
    "every change to a file is recorded, and history is never rewritten",
    after.files.all_changes(before.files, (id, _, _) => {
      after.history.count_under(id) > before.history.count_under(id)
    }) and after.history.all_old_rows(before.history, _ => false),
  )
  proved require kept_whole_history

  kept_true_entry = tx.keeps_rule(
    "a change adds one entry, which says who did what, when, and to which version",
    after.history.all_changes(before.history, (key, _, row) => {
      stored = row else return false
      is_true_entry(before, after, tx, key.0, stored)
    }),
  )
  proved require kept_true_entry
}

// Whether this is the only new entry for the file `id`, and is true of what `tx` did to that file.
fn is_true_entry(before: State, after: State, tx: Tx, id: Str, stored: Private<Entry>) -> Bool {
  file = contents(after.files.get(id)) else return false
  entry = stored.read(private_rows.read_as(file.applicant.id)) else return false
  change = FileChange {
    id,
    before: contents(before.files.get(id)),
    after: file,
    user_id: tx.user_id,
    is_clerk: roles.is_clerk(tx.role),
  }

  after.history.count_under(id) == before.history.count_under(id) + 1
    and entry.by == (after.names.get(tx.user_id) else "")
    and entry.at == tx.now
    and change.is_told_by(entry)
}

// ## The day's allowance

pub fn for_allowance(before: State, after: State, edit tx: Tx) {
  is_counted = counts_one_more(before.usage.get(tx.user_id), after.usage.get(tx.user_id), tx.now)
  kept_allowance = tx.keeps_rule(
    "a resident's changes are counted, and stop at the day's allowance",
    after.history.all_changes(before.history, (_, _, _) => roles.is_clerk(tx.role) or is_counted)
      and after.usage.all_changes(before.usage, (id, _, _) => id == tx.user_id and is_counted),
  )
  proved require kept_allowance
}

// Whether `counted` has one more change than `was`, in a day that had room for it.
fn counts_one_more(was: Usage?, counted: Usage?, now: Moment) -> Bool {
  if was is some(today) and now < today.since + 24h {
    return today.changes < allowance.daily_changes
      and counted == Usage { since: today.since, changes: today.changes + 1 }
  }

  counted == Usage { since: now, changes: 1 }
}

// ## Setting an objection aside

pub fn for_setting_aside(before: State, after: State, edit tx: Tx) {
  kept_clerk_noted = tx.keeps_rule(
    "only a clerk sets an objection aside, and that's noted for good",
    all_file_changes(before, after, tx, change => {
      change.spares_objections()
        or (change.is_by_impartial_clerk() and after.set_asides.has((change.id, tx.user_id)))
    }) and after.set_asides.all_old_rows(before.set_asides, _ => false),
  )
  proved require kept_clerk_noted

  kept_second_clerk = tx.keeps_rule(
    "no clerk completes or refers a file on which they set an objection aside",
    all_file_changes(before, after, tx, change => {
      not ((change.completes() or change.refers())
        and after.set_asides.has((change.id, tx.user_id)))
    }),
  )
  proved require kept_second_clerk
}

// ## Due times

pub fn for_due_times(before: State, after: State, edit tx: Tx) {
  kept_only_restarted = tx.keeps_rule(
    "a due time is only ever set to 14 days from now, on an open file",
    after.deadlines.all_changes(before.deadlines, (key, old_row, new_row) => {
      deadline = new_row else return false
      old_row?.due == deadline.due
        or (deadline.due == tx.now + file_rules.whole_time
          and contents(after.files.get(key.0))?.closing is none)
    }),
  )
  proved require kept_only_restarted

  kept_time_after_change = tx.keeps_rule(
    "anyone whom a change to a file asks has 14 days from then",
    all_file_changes(before, after, tx, change => {
      file_rules.change_gives_time(
        change.before,
        change.after,
        after.limits,
        asked => has_whole_time(after, tx, change.id, asked),
      )
    }),
  )
  proved require kept_time_after_change

  kept_time_after_limits = tx.keeps_rule(
    "anyone whom a change of limits asks has 14 days from then",
    after.limits == before.limits or after.files.all().keys().all(id => {
      file = contents(after.files.get(id)) else return true
      file_rules.limits_give_time(
        file,
        before.limits,
        after.limits,
        asked => has_whole_time(after, tx, id, asked),
      )
    }),
  )
  proved require kept_time_after_limits
}

// A disabled neighbor owes nothing, and is asked when they're enabled. See `promises.enabling`.
fn has_whole_time(db: State, tx: Tx, file_id: Str, user_id: Str) -> Bool {
  tx.members.get(user_id)?.disabled == true
    or db.deadlines.get((file_id, user_id))?.due == tx.now + file_rules.whole_time
}
