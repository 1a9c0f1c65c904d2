part of list_order

import ../list_format { describes_cable, states_removed }

proof fn removed_end_at_cable(rows: [Record], list: Route, count: Int) {
  spec size = list.removed.size

  require size <= rows.size and states_removed(rows[..size], list.removed)
  require describes_cable(rows[size..], list)
  require 0 <= count <= rows.size and every i in 0..count { kind_of(rows[i].cells) == "removed" }
  require count == rows.size or kind_of(rows[count].cells) != "removed"

  claim count == size
}
