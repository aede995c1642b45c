// What a file is judged by, which changes with the village's limits and its people's accounts.
import server/members { Members }
import ../share/file { FenceFile }
import ../share/section { Terms }
import ../share/zoning { Limits }
import ./account

// `limits` are the village's now. A closed file keeps its own, and no account affects it.
pub fn of(file: FenceFile, limits: Limits?, accounts: Members) -> Terms {
  claim result.limits == if file.closing is some(closing) { closing.limits } else { limits }
  claim every id: Text {
    result.disabled.has(id)
      == (file.closing is none
        and file.sections.any(section => section.is_beside(id))
        and accounts.get(id)?.disabled == true)
  }

  if file.closing is not none { return Terms { limits: file.limits(limits), disabled: [] } }
  neighbor_ids = file.sections.filter_map(section => section.neighbor()?.id)
  Terms { limits, disabled: neighbor_ids.filter(id => account.is_disabled(accounts, id)) }
}
