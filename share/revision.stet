// What a revision does to the neighbors' answers. The page's preview and the server both use this.
import ./file { FenceFile }
import ./section { Proposal, Resident, Section, Terms, lists, neighbors_of, objectors_of }

pub const max_sections = 20

pub type Plan = List<Proposal> where 1 <= it.size <= max_sections, "A plan has 1 to 20 sections."

pub fn plan_of(sections: [Section]) -> Plan {
  Plan.of(sections.map(section => section.proposal))
    else panic("a file's sections come from a plan")
}

// A section that's renamed or moved may be beside someone else, so it counts as a new one.
pub fn is_same_section(a: Proposal, b: Proposal) -> Bool {
  a.id == b.id and a.side == b.side and a.label == b.label
}

// The section that `proposal` revises, or none if it's new.
pub fn predecessor(sections: [Section], proposal: Proposal) -> Section? {
  sections.first_where(section => is_same_section(section.proposal, proposal))
}

// A consent survives if the section gets no taller and no closer. An objection stands until the
// section is changed.
fn revise_section(earlier: Section, proposal: Proposal) -> Section {
  spec was = earlier.proposal.shape
  spec is_no_taller = proposal.shape.height.in_inches() <= was.height.in_inches()
  spec is_no_closer = proposal.shape.setback.in_inches() >= was.setback.in_inches()
  claim (result.answer?.verdict == :consent)
    == (earlier.answer?.verdict == :consent and is_no_taller and is_no_closer)
  claim result.answer is none or result.answer == earlier.answer

  survives = match earlier.answer?.verdict {
    some(:consent) => proposal.shape.is_within(earlier.proposal.shape)
    else => proposal.shape == earlier.proposal.shape
  }

  if survives { return Section { ..earlier, proposal } }
  lapsed = if earlier.answer is none { earlier.lapsed } else { earlier.answer }
  Section { proposal, beside: earlier.beside, lapsed }
}

// The section that `proposal` would become, if it were filed in a revision of `sections`.
pub fn carry_over(sections: [Section], proposal: Proposal) -> Section {
  earlier = predecessor(sections, proposal) else return Section { proposal }
  revise_section(earlier, proposal)
}

pub fn revise(sections: [Section], plan: [Proposal]) -> List<Section> {
  claim result.size == plan.size and every i, section in result { section.proposal == plan[i] }

  // However many revisions there are, nobody is held to more of a fence than they were shown.
  claim if sections.all(is_as_shown) { result.all(is_as_shown) }

  plan.map(proposal => carry_over(sections, proposal))
}

// Whether the section is no taller and no closer than it was when it got its answer.
pub fn is_as_shown(section: Section) -> Bool {
  answer = section.answer else return true
  section.proposal.shape.is_within(answer.shape)
}

// What filing a revision would mean for one of its sections.
pub type Effect =
  | unchecked
  | nobody_to_ask
  | needs_neighbor
  | asked_again
  | newly_asked
  | still_owed
  | consent_survives
  | objection_stands

pub fn effect_of(sections: [Section], proposal: Proposal, terms: Terms) -> Effect {
  spec was = predecessor(sections, proposal)
  spec filed = carry_over(sections, proposal)
  spec is_owed = filed.neighbor() is some(resident) and filed.awaits(resident.id, terms)
  spec was_owed = was?.answer is none and was?.breaks(terms.limits) == true
  spec is_worse = was is some(section) and not proposal.shape.is_within(section.proposal.shape)
  claim (result is :asked_again)
    == (is_owed and (was?.answer is not none or (was_owed and is_worse)))
  claim (result is :still_owed) == (is_owed and was_owed and not is_worse)
  claim (result is :newly_asked)
    == (is_owed and was?.answer is none and was?.breaks(terms.limits) == false)
  claim (result is :consent_survives) == filed.has(:consent, terms)
  claim (result is :objection_stands) == filed.has(:objection, terms)
  claim (result is :needs_neighbor) == filed.lacks_neighbor(terms)
  claim (result is :unchecked) == (terms.limits is none)

  earlier = predecessor(sections, proposal)
  match carry_over(sections, proposal).standing(terms) {
    :awaiting_limits => :unchecked
    :within_limits | :no_neighbor => :nobody_to_ask
    :needs_neighbor | :neighbor_disabled => :needs_neighbor
    :owed if earlier?.answer is not none => :asked_again
    :owed
      if earlier is some(section)
        and section.standing(terms) is :owed => if proposal.shape.is_within(
          section.proposal.shape
        ) {
          :still_owed
        } else {
          :asked_again
        }
    :owed => :newly_asked
    :consented => :consent_survives
    :objected => :objection_stands
  }
}

// The neighbors beside the sections on which `plan` would have this effect, each listed once.
pub fn affected(
  effect: Effect,
  sections: [Section],
  plan: [Proposal],
  terms: Terms,
) -> List<Resident> {
  claim every id: Text {
    lists(result, id) == plan.any(proposal => {
      effect_of(sections, proposal, terms) == effect
        and carry_over(sections, proposal).is_beside(id)
    })
  }

  claim result.all_distinct(resident => resident.id)

  matching = plan.filter(proposal => effect_of(sections, proposal, terms) == effect)
  neighbors_of(revise(sections, matching))
}

// The neighbors whom filing `plan` asks, again or for the first time, each listed once.
pub fn asked_by(sections: [Section], plan: [Proposal], terms: Terms) -> List<Resident> {
  claim every id: Text {
    lists(result, id) == plan.any(proposal => {
      effect_of(sections, proposal, terms) is :asked_again | :newly_asked
        and carry_over(sections, proposal).is_beside(id)
    })
  }

  claim result.all_distinct(resident => resident.id)

  // Nobody is left with an old due time for more of a fence than they were asked about.
  claim every section in revise(sections, plan) {
    if section.neighbor() is some(it)
        and section.awaits(it.id, terms)
        and not lists(result, it.id) {
      predecessor(sections, section.proposal) is some(was)
        and was.awaits(it.id, terms)
        and section.proposal.shape.is_within(was.proposal.shape)
    }
  }

  asking =
    plan.filter(proposal => effect_of(sections, proposal, terms) is :asked_again | :newly_asked)
  neighbors_of(revise(sections, asking))
}

// Those whose last answer was an objection to a section that `plan` removes, renames or moves.
pub fn dropped_objectors(sections: [Section], plan: [Proposal]) -> List<Resident> {
  claim every id: Text {
    lists(result, id) == sections.any(section => {
      section.objector()?.id == id and not plan.any(it => is_same_section(section.proposal, it))
    })
  }

  claim result.all_distinct(resident => resident.id)

  dropped = sections.filter(section => not plan.any(it => is_same_section(section.proposal, it)))
  objectors_of(dropped)
}

// The preview names exactly those who owe an answer once the revision is filed, and likewise those
// whose consents and objections it then has.
pub proof fn preview_comes_true(file: FenceFile, plan: Plan, terms: Terms, id: Text) {
  require file.closing is none

  spec filed = FenceFile { ..file, sections: revise(file.sections, plan) }
  claim lists(filed.owing(terms), id)
    == (lists(affected(:asked_again, file.sections, plan, terms), id)
      or lists(affected(:newly_asked, file.sections, plan, terms), id)
      or lists(affected(:still_owed, file.sections, plan, terms), id))
  claim filed.sections.any(section => section.is_beside(id) and section.has(:consent, terms))
    == lists(affected(:consent_survives, file.sections, plan, terms), id)
  claim filed.sections.any(section => section.is_beside(id) and section.has(:objection, terms))
    == lists(affected(:objection_stands, file.sections, plan, terms), id)
}

// An applicant who only lowers the fence or moves it back never has to ask again for a consent.
pub proof fn harmless_revision_asks_nobody_again(sections: [Section], plan: Plan, terms: Terms) {
  require every proposal in plan {
    if predecessor(sections, proposal) is some(was) {
      was.answer?.verdict != :objection and proposal.shape.is_within(was.proposal.shape)
    }
  }

  claim affected(:asked_again, sections, plan, terms).is_empty()
  claim affected(:newly_asked, sections, plan, terms).is_empty()
}
