// One section of a fence: what's proposed, who is beside it, and what they've said.
import ./zoning { Limits, Shape, Side }

pub type Label = Text
  where not it.is_blank() and it.char_count() <= 60, "Name the section in up to 60 characters."

pub type Comment = Text where it.char_count() <= 1_000, "Keep this to 1,000 characters."

// What the applicant says of a section. Its id stays the same from one version to the next.
pub data Proposal { key id: Int, label: Label, side: Side = :rear, shape: Shape }

pub data Resident { key id: Text, name: Text }

// Who the clerk says is beside a section. That's `nobody` along a street or village land.
pub type Beside = unnamed | nobody | neighbor(Resident)

pub type Verdict = consent | objection

// `version` and `shape` are those that the neighbor was shown.
pub data Answer { verdict: Verdict, comment: Comment, version: Int, shape: Shape, at: Moment }

pub data Section {
  proposal: Proposal,
  beside: Beside = :unnamed,
  answer: Answer? = none,

  // An answer that a revision ended, which shows the neighbor why they're asked again. It no longer
  // counts for or against the section, but if it was an objection they're still its `objector`, so
  // replacing them sets it aside.
  lapsed: Answer? = none,
}

pub fn Section.neighbor(self) -> Resident? {
  if @beside is :neighbor(resident) { resident } else { none }
}

pub fn Section.is_beside(self, user_id: Str) -> Bool {
  @beside is :neighbor(resident) and resident.id == user_id
}

// The neighbor, if their last answer was an objection, even one that a revision has ended.
pub fn Section.objector(self) -> Resident? {
  last = if @answer is none { @lapsed } else { @answer }
  if last?.verdict == :objection { @neighbor() } else { none }
}

// Nothing breaks a limit until the clerk has entered them.
pub fn Section.breaks(self, limits: Limits?) -> Bool {
  // Many claims call this, so only this one would notice a mistake in it.
  claim result
    == (limits is some(entered) and not match @proposal.side {
      :front => entered.front.allows(@proposal.shape)
      :rear => entered.rear.allows(@proposal.shape)
      :left | :right => entered.side.allows(@proposal.shape)
    })

  limits is some(entered) and not entered.on(@proposal.side).allows(@proposal.shape)
}

// What a section is judged by. `disabled` has the ids of neighbors whose accounts are disabled.
pub data Terms { limits: Limits?, disabled: List<Text> }

pub type Standing =
  | awaiting_limits
  | within_limits
  | needs_neighbor
  | neighbor_disabled
  | no_neighbor
  | owed
  | consented
  | objected

pub fn Section.standing(self, terms: Terms) -> Standing {
  if terms.limits is none { return :awaiting_limits }
  if not @breaks(terms.limits) { return :within_limits }
  match (@beside, @answer?.verdict) {
    (:unnamed, _) => :needs_neighbor
    (:nobody, _) => :no_neighbor
    (:neighbor(resident), _) if terms.disabled.has(resident.id) => :neighbor_disabled
    (:neighbor(_), none) => :owed
    (:neighbor(_), some(:consent)) => :consented
    (:neighbor(_), some(:objection)) => :objected
  }
}

// Whether nothing is left to stop the clerk from marking a file complete.
pub fn are_settled(sections: [Section], terms: Terms) -> Bool {
  claim result == every section in sections {
    terms.limits is some(entered)
      and (entered.on(section.proposal.side).allows(section.proposal.shape)
        or section.beside is :nobody
        or (section.has_enabled_neighbor(terms) and section.answer?.verdict == :consent))
  }

  sections.all(section => section.standing(terms) is :within_limits | :no_neighbor | :consented)
}

// ## For claims
// These don't call `standing`, so that a mistake in it can't get into both a claim and the code.

// Whether a neighbor is named, and their account isn't disabled.
pub spec fn Section.has_enabled_neighbor(self, terms: Terms) -> Bool {
  @beside is :neighbor(resident) and not terms.disabled.has(resident.id)
}

// Whether the section breaks a limit, and a clerk has to name someone who can answer for it.
pub spec fn Section.lacks_neighbor(self, terms: Terms) -> Bool {
  @breaks(terms.limits) and @beside is not :nobody and not @has_enabled_neighbor(terms)
}

// Whether the section breaks a limit, and this user is its neighbor and has yet to answer.
pub spec fn Section.awaits(self, user_id: Str, terms: Terms) -> Bool {
  @breaks(terms.limits)
    and @has_enabled_neighbor(terms)
    and @neighbor()?.id == user_id
    and @answer is none
}

// Whether the section breaks a limit, and has this verdict from its neighbor.
pub spec fn Section.has(self, verdict: Verdict, terms: Terms) -> Bool {
  @breaks(terms.limits) and @has_enabled_neighbor(terms) and @answer?.verdict == verdict
}

pub spec fn lists(residents: [Resident], user_id: Str) -> Bool {
  residents.any(resident => resident.id == user_id)
}

// ## Lists of neighbors

// The neighbors beside these sections, each listed once.
pub fn neighbors_of(sections: [Section]) -> List<Resident> {
  claim every resident in result {
    sections.any(section => section.beside == :neighbor(resident))
  }

  claim every section in sections {
    if section.neighbor() is some(it) { lists(result, it.id) }
  }

  claim result.all_distinct(resident => resident.id)

  var found = List<Resident>()
  for section in sections {
    neighbor = section.neighbor() else continue
    if not found.any(other => other.id == neighbor.id) { found.push(neighbor) }
  }

  found
}

pub fn neighbors_with(standing: Standing, sections: [Section], terms: Terms) -> List<Resident> {
  claim every id: Text {
    lists(result, id)
      == sections.any(section => section.is_beside(id) and section.standing(terms) == standing)
  }

  neighbors_of(sections.filter(section => section.standing(terms) == standing))
}

// Those whose last answer to one of these sections was an objection, each listed once.
pub fn objectors_of(sections: [Section]) -> List<Resident> {
  claim every id: Text {
    lists(result, id) == sections.any(section => section.objector()?.id == id)
  }

  claim result.all_distinct(resident => resident.id)

  neighbors_of(sections.filter(section => section.objector() is not none))
}
