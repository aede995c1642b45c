// What the server saves, and the rules that it follows. Rows are held in memory, and each change is
// synced to a log on disk before the reply is sent.
import server/members
import server/private_rows { Private }
import server/saved_state
import server/store
import ../share/file { Entry, FenceFile, FileEvent }
import ../share/zoning { Limits, LimitsChange }
import ./allowance { Usage }
import ./dues { Deadlines }
import ./file_rules { FileChange }
import ./roles { Role }

// A form shows the message that follows each `where`.
pub type UserName = Text
  where not it.is_blank() and it.char_count() <= 100, "Enter a name of up to 100 characters."

pub data FileIndexes { applicant: store.Index<Text>, neighbor: store.Index<Text> }

pub FileIndexes is store.Indexes<Text, Private<FenceFile>> {
  fn add_keys(edit self, _id: Text, stored: Private<FenceFile>) {
    claim every id: Text {
      if stored.read_for_index(old @neighbor).sections.any(section => section.is_beside(id)) {
        @neighbor.has(id)
      }
    }

    claim every id: Text {
      @applicant.has(id) == ((old @applicant).has(id) or id == stored.owner)
    }

    @applicant.add(stored.owner)
    for section in stored.read_for_index(@neighbor).sections {
      if section.neighbor() is some(resident) { @neighbor.add(resident.id) }
    }
  }
}

pub type State {
  // By user id. Show these to others, and not email addresses.
  pub names: store.Table<Text, UserName> = store.Table(),
  pub limits: Limits? = none,
  pub limits_history: store.Table<Text, LimitsChange> = store.Table(),  // by id, so oldest first

  // These rows belong to the applicant. An entry's key is its file's id and then its own.
  pub files: store.Table<Text, Private<FenceFile>, store.InMemory, FileIndexes> = store.Table(),
  pub history: store.Table<(Text, Text), Private<Entry>> = store.Table(),

  pub usage: store.Table<Text, Usage> = store.Table(),  // by user id

  // The ids of a file and of a clerk who has set aside an objection on it. This isn't in the file,
  // since neighbors are sent an excerpt of that.
  pub set_asides: store.Table<(Text, Text), ()> = store.Table(),

  pub deadlines: Deadlines = store.Table(),

  // By a referred file's id, the ids of those who owed an answer and were only invited then. This
  // isn't in the file or its history, since only the record may tell the applicant.
  pub unaccepted: store.Table<Text, List<Text>> = store.Table(),
}

pub State is store.Tables

// For claims, which may look inside any file.
pub spec fn State.saved_file(self, id: Str) -> FenceFile? { contents(@files.row(id)) }

// Saves a new or changed file, and adds what happened to its history. It fails if the caller has
// used up their changes for the day.
pub fn State.save_file(
  edit self,
  edit tx: saved_state.Tx,
  id: Str,
  file: FenceFile,
  take event: FileEvent,
) {
  if not roles.is_clerk(tx.role) {
    @usage.put(tx.user_id, allowance.spend(@usage.get(tx.user_id), tx.now))
  }

  entry = Entry { at: tx.now, by: @names.get(tx.user_id) else "", version: file.version, event }
  @history.insert((id, tx.new_id()), Private(file.applicant.id, entry))
  @files.put(id, Private(file.applicant.id, file))
}

pub const database = saved_state.Database<State>.new()

// Users sign in with an email address that they've shown is theirs. Their session is in a cookie.
pub const store_options: saved_state.Options = saved_state.Options {
  members: members.Options {
    token_transport: :cookie,
    names: :confirmed_emails,
    // So that an admin who leaves can be removed by another. Any admin can then demote or disable
    // the rest, so say that in your README.
    top_role: Role.admin.rank(),
  },
}

pub State is saved_state.Stored {
  keeps_members = true
  keeps_jobs = true
  staff_role = Role.clerk.rank()  // The lowest rank for an export that takes `Staff`.

  // This runs after every change, whichever mutation, job or sign-up made it. If a rule is broken,
  // nothing is saved. To add a rule, copy one of these, and test it in state.tests.
  fn rules(before: State, after: State, edit tx: saved_state.Tx) {
    // A new table won't compile until it's listed here. Give it a rule, or write `name: _`.
    State {
      names,
      limits,
      limits_history,
      files,
      history,
      usage,
      set_asides,
      deadlines,
      unaccepted,
    } = after

    only_own_name = names.all_changes(before.names, (member_id, _, _) => member_id == tx.user_id)
    kept_names = tx.keeps_rule(
      "only a clerk can set someone else's name",
      only_own_name or roles.is_clerk(tx.role),
    )
    proved require kept_names

    // A file has its own copy of each neighbor's name.
    spares_neighbors = names.all_changes(before.names, (member_id, old_name, new_name) => {
      old_name is none or new_name == old_name or files.count_by(it => it.neighbor, member_id) == 0
    })

    kept_neighbors_names =
      tx.keeps_rule("a neighbor keeps their name while they're on a file", spares_neighbors)
    proved require kept_neighbors_names

    kept_limits = tx.keeps_rule(
      "only a clerk sets the limits",
      limits == before.limits or roles.is_clerk(tx.role),
    )
    proved require kept_limits

    are_true_records = limits_history.all_changes(before.limits_history, (_, old_row, new_row) => {
      record = new_row else return false
      old_row is none
        and record.before == before.limits
        and limits == record.after
        and record.by == (names.get(tx.user_id) else "")
        and record.at == tx.now
    })

    records_due = if limits == before.limits { 0 } else { 1 }
    kept_records = tx.keeps_rule(
      "each change of limits adds one true record, and no record is altered or lost",
      are_true_records and limits_history.size() == before.limits_history.size() + records_due,
    )
    proved require kept_records

    kept_impartial = tx.keeps_rule(
      "nobody sets the limits while an application of their own is open",
      limits == before.limits or not has_open_file(before, tx.user_id),
    )
    proved require kept_impartial

    (user_id, is_clerk) = (copy tx.user_id, roles.is_clerk(tx.role))
    kept_fixed = tx.keeps_rule(
      "no file is deleted or reassigned, and a closed one never changes",
      all_file_changes(before, after, user_id, is_clerk, change => change.leaves_fixed_parts()),
    )
    proved require kept_fixed

    // An applicant's list goes by the row's owner.
    are_applicants =
      files.all_changes(before.files, (_, _, row) => { row?.owner == contents(row)?.applicant.id })

    kept_owners = tx.keeps_rule("a file's row belongs to its applicant", are_applicants)
    proved require kept_owners

    kept_sound = tx.keeps_rule(
      "no section is listed twice, beside its applicant, or worse than when it was answered",
      all_file_changes(before, after, user_id, is_clerk, change => change.stays_sound()),
    )
    proved require kept_sound

    kept_plans = tx.keeps_rule(
      "only the applicant changes a plan, and that makes a new version",
      all_file_changes(before, after, user_id, is_clerk, change => change.has_applicants_plan()),
    )
    proved require kept_plans

    kept_requests = tx.keeps_rule(
      "only the applicant asks for a hearing or takes that back, and a revision cancels it",
      all_file_changes(before, after, user_id, is_clerk, change => change.has_applicants_request()),
    )
    proved require kept_requests

    kept_neighbors = tx.keeps_rule(
      "only a clerk changes who is beside a section, and never to the applicant",
      all_file_changes(before, after, user_id, is_clerk, change => change.has_clerks_neighbors()),
    )
    proved require kept_neighbors

    kept_answers = tx.keeps_rule(
      "an answer is its neighbor's own, and ends if its section gets taller or closer",
      all_file_changes(before, after, user_id, is_clerk, change => change.has_genuine_answers()),
    )
    proved require kept_answers

    kept_spared = tx.keeps_rule(
      "an answer stays for as long as it applies, unless its neighbor changes it",
      all_file_changes(before, after, user_id, is_clerk, change => change.spares_answers()),
    )
    proved require kept_spared

    kept_lapsed = tx.keeps_rule(
      "a lapsed answer is one that the same neighbor gave for the same section",
      all_file_changes(before, after, user_id, is_clerk, change => change.has_own_lapsed_answers()),
    )
    proved require kept_lapsed

    kept_closings = tx.keeps_rule(
      "only the applicant withdraws, and a clerk completes with every consent or refers on request",
      all_file_changes(before, after, user_id, is_clerk, change => change.closes_properly(limits)),
    )
    proved require kept_closings

    are_revocable = all_file_changes(before, after, user_id, is_clerk, change => {
      not (change.completes() or change.refers())
        or file_rules.has_enabled_neighbors(change.after, limits, tx.members)
    })

    kept_revocable = tx.keeps_rule(
      "no file is completed or referred while a neighbor that it needs is disabled",
      are_revocable,
    )
    proved require kept_revocable

    is_recorded = files.all_changes(before.files, (id, _, _) => {
      history.count_under(id) > before.history.count_under(id)
    })

    kept_history = tx.keeps_rule(
      "every change to a file is recorded, and history is never rewritten",
      is_recorded and history.all_old_rows(before.history, _ => false),
    )
    proved require kept_history

    are_truthful = history.all_changes(before.history, (key, _, row) => {
      stored = row else return false
      is_true_entry(before, after, tx, key.0, stored)
    })

    kept_entries = tx.keeps_rule(
      "a change adds one entry, which says who did what, when, and to which version",
      are_truthful,
    )
    proved require kept_entries

    is_allowed = is_within_allowance(before.usage.get(user_id), usage.get(user_id), tx.now)
    kept_allowance = tx.keeps_rule(
      "a resident's changes are counted, and stop at the day's allowance",
      history.all_changes(before.history, (_, _, _) => is_clerk or is_allowed)
        and usage.all_changes(before.usage, (id, _, _) => id == user_id and is_allowed),
    )
    proved require kept_allowance

    are_noted = files.all_changes(before.files, (id, old_row, new_row) => {
      file = contents(new_row) else return false
      change = FileChange { before: contents(old_row), after: file, user_id, is_clerk }
      change.spares_objections()
        or (change.is_by_impartial_clerk() and set_asides.has((id, user_id)))
    })

    kept_set_asides = tx.keeps_rule(
      "only a clerk sets an objection aside, and that's noted for good",
      are_noted and set_asides.all_old_rows(before.set_asides, _ => false),
    )
    proved require kept_set_asides

    are_by_others = files.all_changes(before.files, (id, old_row, new_row) => {
      file = contents(new_row) else return false
      change = FileChange { before: contents(old_row), after: file, user_id, is_clerk }
      not ((change.completes() or change.refers()) and set_asides.has((id, user_id)))
    })

    kept_second_clerk = tx.keeps_rule(
      "no clerk completes or refers a file on which they set an objection aside",
      are_by_others,
    )
    proved require kept_second_clerk

    are_fair = deadlines.all_changes(before.deadlines, (key, old_row, new_row) => {
      deadline = new_row else return false
      old_row?.due == deadline.due
        or (deadline.due == tx.now + file_rules.whole_time
          and contents(files.get(key.0))?.closing is none)
    })

    kept_deadlines =
      tx.keeps_rule("a due time is only ever set to 14 days from now, on an open file", are_fair)
    proved require kept_deadlines

    are_given_time = files.all_changes(before.files, (id, old_row, new_row) => {
      file = contents(new_row) else return false
      change = FileChange { before: contents(old_row), after: file, user_id, is_clerk }
      change.gives_time(limits, asked => has_whole_time(after, tx, id, asked))
    })

    kept_asking =
      tx.keeps_rule("anyone whom a change to a file asks has 14 days from then", are_given_time)
    proved require kept_asking

    are_all_given_time = limits == before.limits or files.all().keys().all(id => {
      file = contents(files.get(id)) else return true
      file_rules.limits_give_time(
        file,
        before.limits,
        limits,
        asked => has_whole_time(after, tx, id, asked),
      )
    })

    kept_asking_by_limits =
      tx.keeps_rule("anyone whom a change of limits asks has 14 days from then", are_all_given_time)
    proved require kept_asking_by_limits

    are_overdue = files.all_changes(before.files, (id, old_row, new_row) => {
      file = contents(new_row) else return false
      change = FileChange { before: contents(old_row), after: file, user_id, is_clerk }
      not change.refers() or file_rules.is_all_overdue(id, file, limits, deadlines, tx.now)
    })

    kept_waiting =
      tx.keeps_rule("no file is referred before each missing answer is due", are_overdue)
    proved require kept_waiting

    are_excused = files.all_changes(before.files, (id, old_row, new_row) => {
      file = contents(new_row) else return false
      change = FileChange { before: contents(old_row), after: file, user_id, is_clerk }
      not change.refers()
        or file_rules.are_the_unaccepted(unaccepted.get(id) else [], file, limits, tx.members)
    })

    kept_excuses = tx.keeps_rule(
      "a referral notes just who owes an answer and hasn't accepted their invitation",
      are_excused,
    )
    proved require kept_excuses

    are_by_referrals = unaccepted.all_changes(before.unaccepted, (id, _, _) => {
      contents(before.files.get(id))?.closing is none
        and contents(files.get(id))?.closing?.outcome == :referred
    })

    kept_old_excuses = tx.keeps_rule("only a file's referral changes that note", are_by_referrals)
    proved require kept_old_excuses
  }

  // This also runs at a start, on the rows that another release saved.
  fn invariants(before: State, after: State, edit checks: saved_state.Checks) {
    are_sound = after.files.all_changes(before.files, (_, _, row) => {
      file = contents(row) else return true
      file_rules.is_sound(file)
    })

    checks.guard_rule("every file is sound", are_sound)
  }
}

// Whether every file that was added or edited passes `test`, and none was removed.
fn all_file_changes(
  before: State,
  after: State,
  user_id: Str,
  is_clerk: Bool,
  test: fn(FileChange) -> Bool,
) -> Bool {
  after.files.all_changes(before.files, (_, old_row, new_row) => {
    file = contents(new_row) else return false
    test(FileChange { before: contents(old_row), after: file, user_id, is_clerk })
  })
}

fn has_open_file(state: State, user_id: Str) -> Bool {
  state.files.all().values().any(row => {
    contents(row) is some(file) and file.applicant.id == user_id and file.closing is none
  })
}

// A disabled neighbor owes nothing, and is asked when they're enabled. See `promises.enabling`.
fn has_whole_time(state: State, tx: saved_state.Tx, file_id: Str, user_id: Str) -> Bool {
  tx.members.get(user_id)?.disabled == true
    or state.deadlines.get((file_id, user_id))?.due == tx.now + file_rules.whole_time
}

// Whether this is the only new entry for the file `id`, and is true of what `tx` did to that file.
fn is_true_entry(
  before: State,
  after: State,
  tx: saved_state.Tx,
  id: Str,
  stored: Private<Entry>,
) -> Bool {
  file = contents(after.files.get(id)) else return false
  entry = stored.read(private_rows.read_as(file.applicant.id)) else return false
  change = FileChange {
    before: contents(before.files.get(id)),
    after: file,
    user_id: tx.user_id,
    is_clerk: roles.is_clerk(tx.role),
  }

  after.history.count_under(id) == before.history.count_under(id) + 1
    and entry.by == (after.names.get(tx.user_id) else "")
    and entry.at == tx.now
    and change.is_told_by(entry)
}

// Whether `counted` has one more change than `was`, in a day that had room for it.
fn is_within_allowance(was: Usage?, counted: Usage?, now: Moment) -> Bool {
  if was is some(today) and now < today.since + 24h {
    return today.changes < allowance.daily_changes
      and counted == Usage { since: today.since, changes: today.changes + 1 }
  }

  counted == Usage { since: now, changes: 1 }
}

fn contents(row: Private<FenceFile>?) -> FenceFile? {
  stored = try row
  stored.read(private_rows.read_as(stored.owner))
}
