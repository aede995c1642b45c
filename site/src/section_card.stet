// One section, as everyone who may see it does.
import ../../share/section { Answer, Section, Terms }
import ../../share/zoning { Limit, Shape }
import ./badges { StandingBadge }
import ./elevation { Elevation }

// `number` is the section's on the lot's map. `children` has what the reader can do about it.
pub view SectionCard(
  section: Section,
  terms: Terms,
  is_open: Bool,
  number: Int? = none,
  children: view(),
) {
  live proposal = section.proposal
  live limit = terms.limits?.on(@proposal.side)

  <article class="card stack" aria-label={@proposal.label}>
    <div class="row">
      if number is some(shown) { <span class="marker">"{shown}"</span> }
      <h2>{@proposal.label}</h2>
      <span class="muted">{@proposal.side.label}</span>
      <span class="end">
        <StandingBadge standing={section.standing(terms)} is_open={is_open}/>
      </span>
    </div>
    <div class="beside-drawing">
      <div class="stack">
        <dl class="measures">
          <div><dt>"Height"</dt><dd>{@proposal.shape.height.words()}</dd></div>
          <div><dt>"From the boundary"</dt><dd>{@proposal.shape.setback.words()}</dd></div>
        </dl>
        if @limit is some(limit) { <Breaches shape={@proposal.shape} limit={limit}/> }
      </div>
      <Elevation shape={@proposal.shape} limit={@limit} earlier={section.lapsed?.shape}/>
    </div>
    <div class="response stack">children()</div>
  </article>
}

pub view Breaches(shape: Shape, limit: Limit) {
  if shape.height.beyond(limit.max_height) is some(excess) {
    <p class="breach">
      <strong>"{excess.words()} taller"</strong>" than the {limit.max_height.words()} limit"
    </p>
  }
  if limit.min_setback.beyond(shape.setback) is some(shortfall) {
    <p class="breach">
      <strong>"{shortfall.words()} closer"</strong>" than the {limit.min_setback.words()} limit"
    </p>
  }
}

// `shape` is the section's now, which a revision may have made lower or farther back.
pub view AnswerNote(who: Str, answer: Answer, shape: Shape) {
  <p class="answer">
    <strong>{who}</strong>
    " {verb(answer)} to version {answer.version}."
    if answer.shape != shape {
      " It was {answer.shape.words()} then, and the consent carries over."
    }
  </p>
  if not answer.comment.is_blank() { <blockquote>{answer.comment}</blockquote> }
}

pub view LapseNote(who: Str, lapsed: Answer) {
  <p class="muted lapse">
    "{who} {verb(lapsed)} when it was {lapsed.shape.words()}. It has since been revised, so that no longer counts."
  </p>
}

fn verb(answer: Answer) -> Literal {
  if answer.verdict is :consent { "consented" } else { "objected" }
}
