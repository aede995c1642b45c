// The lot from above, with each section numbered and colored by its standing. A plan has no
// lengths, so the sections on a side share it equally.
import ../../share/section { Section, Terms }
import ../../share/zoning { Side }
import ./badges

// The point that's `fraction` of the way along a side, going clockwise.
fn point_on(side: Side, fraction: F64) -> (F64, F64) {
  match side {
    :rear => (20.0 + 220.0 * fraction, 20.0)
    :right => (240.0, 20.0 + 160.0 * fraction)
    :front => (240.0 - 220.0 * fraction, 180.0)
    :left => (20.0, 180.0 - 160.0 * fraction)
  }
}

// The point that's `fraction` of the way along the section at this position.
fn point_along(sections: [Section], position: Size, fraction: F64) -> (F64, F64) {
  side = sections[position].proposal.side
  ahead = sections[..position].count(other => other.proposal.side == side)
  sharing = sections.count(other => other.proposal.side == side)
  point_on(side, (F64(ahead) + fraction) / F64(sharing))
}

pub view LotMap(sections: [Section], terms: Terms) {
  <figure>
    <svg viewBox="0 0 260 226" role="img" aria-label="The lot from above">
      <rect class="lawn" x="20" y="20" width="220" height="160"/>
      <rect class="paving" x="122" y="125" width="16" height="77"/>
      <rect class="paving" y="200" width="260" height="26" rx="4"/>
      <text class="street" x="130" y="217">"Street"</text>
      <rect class="house" x="85" y="70" width="90" height="56"/>
      <path class="house" d="M85 70l24 28M85 126l24-28M109 98h42M175 70l-24 28M175 126l-24-28"/>
      for i, section in sections key section.proposal.id {
        (start, end) = (point_along(sections, i, 0.07), point_along(sections, i, 0.93))
        middle = point_along(sections, i, 0.5)
        <g class="run {badges.tone(section.standing(terms))}">
          <line x1={start.0} y1={start.1} x2={end.0} y2={end.1}/>
          <circle cx={middle.0} cy={middle.1} r="11"/>
          <text x={middle.0} y={middle.1 + 4.0}>"{i + 1}"</text>
        </g>
      }
    </svg>
    <figcaption class="row">
      <span class="status success">"Consent"</span>
      <span class="status warning">"No answer"</span>
      <span class="status danger">"Objection"</span>
      <span class="status">"Nobody asked"</span>
    </figcaption>
  </figure>
}
