// The words and colors for where a file or a section stands.
import locale
import ../../share/file { Stage }
import ../../share/section { Standing }

table describe(standing: Standing, is_open: Bool) -> Str {
  :awaiting_limits   | _     => "Not checked yet"
  :within_limits     | _     => "Within the limits"
  :needs_neighbor    | _     => "Neighbor not named"
  :neighbor_disabled | _     => "Needs a neighbor"
  :no_neighbor       | _     => "No neighbor to ask"
  :owed              | true  => "Answer owed"
  :owed              | false => "Not answered"
  :consented         | _     => "Consented"
  :objected          | _     => "Objected"
}

pub table tone(standing: Standing) -> Literal {
  :consented                                     => "success"
  :objected                                      => "danger"
  :owed or :needs_neighbor or :neighbor_disabled => "warning"
  :awaiting_limits or :within_limits or :no_neighbor => "neutral"
}

table stage_tone(stage: Stage) -> Literal {
  :ready or :ready_to_refer              => "primary"
  :complete                              => "success"
  :objected                              => "danger"
  :naming or :awaiting_limits or :asking => "warning"
  :referred or :withdrawn                => "neutral"
}

pub view StandingBadge(standing: Standing, is_open: Bool) {
  <span class="badge {tone(standing)}">{describe(standing, is_open)}</span>
}

pub view StageBadge(stage: Stage) {
  <span class="badge stage {stage_tone(stage)}">{stage.label}</span>
}

pub view DueTime(at: Moment, is_overdue: Bool) {
  <small class="due" class.overdue={is_overdue}>
    "{if is_overdue { "Overdue since" } else { "Due" }} {locale.date_time(at)}"
  </small>
}
