// What the server saves, and the rules that it follows. Rows are held in memory, and each change is
// synced to a log on disk before the reply is sent.
import server/members
import server/private_rows { Private }
import server/saved_state
import server/store
import ../share/file { Entry, FenceFile, FileEvent }
import ../share/zoning { Limits, LimitsChange }
import ./allowance { Usage }
import ./dues { Deadlines }
import ./file_rules
import ./roles { Role }
import ./state_rules

// A form shows the message that follows each `where`.
pub type UserName = Text
  where not it.is_blank() and it.char_count() <= 100, "Enter a name of up to 100 characters."

pub data FileIndexes { applicant: store.Index<Text>, neighbor: store.Index<Text> }

pub FileIndexes is store.Indexes<Text, Private<FenceFile>> {
  fn add_keys(edit self, _id: Text, stored: Private<FenceFile>) {
    claim every id: Text {
      if stored.read_for_index(old @neighbor).sections.any(section => section.is_beside(id)) {
        @neighbor.has(id)
      }
    }

    claim every id: Text {
      @applicant.has(id) == ((old @applicant).has(id) or id == stored.owner)
    }

    @applicant.add(stored.owner)
    for section in stored.read_for_index(@neighbor).sections {
      if section.neighbor() is some(resident) { @neighbor.add(resident.id) }
    }
  }
}

pub type State {
  // By user id. Show these to others, and not email addresses.
  pub names: store.Table<Text, UserName> = store.Table(),
  pub limits: Limits? = none,
  pub limits_history: store.Table<Text, LimitsChange> = store.Table(),  // by id, so oldest first

  // These rows belong to the applicant. An entry's key is its file's id and then its own.
  pub files: store.Table<Text, Private<FenceFile>, store.InMemory, FileIndexes> = store.Table(),
  pub history: store.Table<(Text, Text), Private<Entry>> = store.Table(),

  pub usage: store.Table<Text, Usage> = store.Table(),  // by user id

  // The ids of a file and of a clerk who has set aside an objection on it. This isn't in the file,
  // since neighbors are sent an excerpt of that.
  pub set_asides: store.Table<(Text, Text), ()> = store.Table(),

  pub deadlines: Deadlines = store.Table(),

  // By a referred file's id, the ids of those who owed an answer and were only invited then. This
  // isn't in the file or its history, since only the record may tell the applicant.
  pub unaccepted_at_referral: store.Table<Text, List<Text>> = store.Table(),
}

pub State is store.Tables { unaccepted_at_referral as "unaccepted" }

// For claims, which may look inside any file.
pub spec fn State.saved_file(self, id: Str) -> FenceFile? { contents(@files.row(id)) }

// Saves a new or changed file, and adds what happened to its history. It fails if the caller has
// used up their changes for the day.
pub fn State.save_file(
  edit self,
  edit tx: saved_state.Tx,
  id: Str,
  file: FenceFile,
  take event: FileEvent,
) {
  if not roles.is_clerk(tx.role) {
    @usage.put(tx.user_id, allowance.spend(@usage.get(tx.user_id), tx.now))
  }

  entry = Entry { at: tx.now, by: @names.get(tx.user_id) else "", version: file.version, event }
  @history.insert((id, tx.new_id()), Private(file.applicant.id, entry))
  @files.put(id, Private(file.applicant.id, file))
}

pub const database = saved_state.Database<State>.new()

// Users sign in with an email address that they've shown is theirs. Their session is in a cookie.
pub const store_options: saved_state.Options = saved_state.Options {
  members: members.Options {
    token_transport: :cookie,
    names: :confirmed_emails,
    // So that an admin who leaves can be removed by another. Any admin can then demote or disable
    // the rest, so say that in your README.
    top_role: Role.admin.rank(),
  },
}

pub State is saved_state.Stored {
  keeps_members = true
  keeps_jobs = true
  staff_role = Role.clerk.rank()  // The lowest rank for an export that takes `Staff`.

  // This runs after every change, whichever mutation, job or sign-up made it. If a rule is broken,
  // nothing is saved.
  fn rules(before: State, after: State, edit tx: saved_state.Tx) {
    // A new table won't compile until it's listed here. Give it a rule in state_rules.stet.
    State {
      names: _,
      limits: _,
      limits_history: _,
      files: _,
      history: _,
      usage: _,
      set_asides: _,
      deadlines: _,
      unaccepted_at_referral: _,
    } = after

    state_rules.for_names(before, after, edit tx)
    state_rules.for_limits(before, after, edit tx)
    state_rules.for_files(before, after, edit tx)
    state_rules.for_sections(before, after, edit tx)
    state_rules.for_answers(before, after, edit tx)
    state_rules.for_closing(before, after, edit tx)
    state_rules.for_history(before, after, edit tx)
    state_rules.for_allowance(before, after, edit tx)
    state_rules.for_setting_aside(before, after, edit tx)
    state_rules.for_due_times(before, after, edit tx)

    // A function that has such a line hands its helpers' `proved require` lines on to its own
    // callers, which are the routes and jobs. Without it, the rules would have to hold of any two
    // States.
    proved require true
  }

  // This also runs at a start, on the rows that another release saved.
  fn invariants(before: State, after: State, edit checks: saved_state.Checks) {
    are_sound = after.files.all_changes(before.files, (_, _, row) => {
      file = contents(row) else return true
      file_rules.is_sound(file)
    })

    checks.guard_rule("every file is sound", are_sound)
  }
}

// Only the rules and the claims may call this, as main.stet sees to.
pub fn contents(row: Private<FenceFile>?) -> FenceFile? {
  stored = try row
  stored.read(private_rows.read_as(stored.owner))
}
