// The part of a form that describes a fence, for applying and for revising.
import editing { Draft }
import icons { Icon }
import ../../share/revision { Plan, max_sections }
import ../../share/section { Proposal, Section }
import ../../share/zoning { Limits, Side }
import ./elevation { Elevation }
import ./layout { Field }
import ./length_field { LengthField }
import ./section_card { Breaches }

// `filed` are the sections that are being revised. `note` is drawn under each one that's filled in.
pub view PlanFields(
  edit plan: Draft<Plan>,
  limits: Limits?,
  filed: [Section] = [],
  note: view(Proposal),
) {
  for i, row in @plan {
    <div class="card stack" role="group" aria-label="Section {i + 1}">
      <div class="row">
        <h2>"Section {i + 1}"</h2>
        if @plan.size > 1 {
          <button
            type="button"
            class="ghost small end"
            aria-label="Remove section {i + 1}"
            on.click={_ = @plan.remove(i)}
          >
            "Remove"
          </button>
        }
      </div>
      <SectionFields name="Section {i + 1}" proposal={edit @plan[i]} limits={limits} filed={filed}/>
      if row.value() is some(proposal) { note(proposal) }
    </div>
  }
  <div>
    <button
      type="button"
      disabled={@plan.size >= max_sections}
      on.click={@plan.add().id.set(Random.below(1 << 50))}
    >
      <Icon name={icons.plus}/>"Add a section"
    </button>
  </div>
}

view SectionFields(name: Str, edit proposal: Draft<Proposal>, limits: Limits?, filed: [Section]) {
  live limit = if @proposal.side.value() is some(side) { limits?.on(side) } else { none }
  live earlier = filed.first_where(section => section.proposal.id == @proposal.id.value())

  // People often press Enter after a number. That mustn't file what they were only trying.
  <div class="beside-drawing" on.keydown.enter.prevent={}>
    <div class="stack">
      <Field
        label="Name"
        aria-label="{name}: Name"
        placeholder="Such as “Behind the patio”"
        value={edit @proposal.label}
        required
      />
      <label>
        "Side of the lot, seen from the street"
        <select aria-label="{name}: Side of the lot" value={edit @proposal.side}>
          for side in Side.all { <option value={side.name}>{side.label}</option> }
        </select>
      </label>
      <LengthField label="Height" of={name} length={edit @proposal.shape.height}/>
      <LengthField
        label="Distance from the boundary"
        of={name}
        length={edit @proposal.shape.setback}
      />
    </div>
    <div class="stack">
      if @proposal.shape.value() is some(shape) {
        <Elevation shape={shape} limit={@limit} earlier={@earlier?.proposal.shape}/>
        if @limit is some(limit) { <Breaches shape={shape} limit={limit}/> }
      } else {
        <p class="empty">"Enter a height and a distance to see this section drawn."</p>
      }
      if @limit is some(limit) {
        <small class="muted">
          "This side allows up to {limit.max_height.words()}, at least {limit.min_setback.words()} from the boundary."
        </small>
      }
    </div>
  </div>
}
