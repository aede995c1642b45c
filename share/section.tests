import ./zoning { shape_of, village }

// A section on the left side, where the limits are 72 inches tall and 24 from the boundary.
pub fn patio(height: Int, setback: Int) -> Proposal {
  Proposal { id: 1, label: "Patio", side: :left, shape: shape_of(height, setback) }
}

pub fn next_to(name: Str) -> Beside { :neighbor(Resident { id: name, name }) }

pub fn answered(proposal: Proposal, verdict: Verdict) -> Section {
  answer = Answer { verdict, comment: "", version: 1, shape: proposal.shape, at: Moment.epoch() }
  Section { proposal, beside: next_to("bo"), answer }
}

const usual: Terms = Terms { limits: village, disabled: [] }

test "only a section that breaks a limit needs its neighbor" {
  tall = patio(96, 24)
  expect Section { proposal: tall }.standing(Terms { ..usual, limits: none }) == :awaiting_limits
  expect Section { proposal: tall }.standing(usual) == :needs_neighbor
  expect Section { proposal: tall, beside: :nobody }.standing(usual) == :no_neighbor
  expect Section { proposal: tall, beside: next_to("bo") }.standing(usual) == :owed
  expect answered(tall, :consent).standing(usual) == :consented
  expect answered(tall, :objection).standing(usual) == :objected
  expect answered(patio(72, 24), :objection).standing(usual) == :within_limits
}

test "a disabled neighbor's answer doesn't count, where one is needed" {
  (without_bo, verdict) = (Terms { ..usual, disabled: ["bo"] }, each(Verdict.all))
  expect answered(patio(96, 24), verdict).standing(without_bo) == :neighbor_disabled
  expect answered(patio(72, 24), verdict).standing(without_bo) == :within_limits
  expect Section { proposal: patio(96, 24), beside: next_to("cy") }.standing(without_bo) == :owed
}

test "a neighbor who owes two answers is listed once" {
  owed = Section { proposal: patio(96, 24), beside: next_to("cy") }
  lawful = Section { proposal: patio(60, 24), beside: next_to("di") }
  sections = [copy owed, answered(patio(96, 24), :consent), lawful, owed]
  expect neighbors_with(:owed, sections, usual) == [Resident { id: "cy", name: "cy" }]
}
