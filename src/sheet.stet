// Writes the teams' working orders to one CSV file. A script attaches the layer in every row, so a
// lane with no working order has no rows.
import csv
import io
import system
import ./export
import ./lanes { Lane }
import ./library { Library }
import ./survey { Survey }
import ./workspace { Workspace }

// Its path inside the workspace's folder.
pub const file = "{export.folder_name}/{file_name}"

const file_name = "teams.csv"

// The rows of a sheet, each with the bytes of its cells.
pub type Cells = List<List<List<u8>>>

// What goes into a sheet, and what the technician has to be told of it.
pub data Sheet {
  // The lanes that have a working order, in that order.
  orders: List<Lane> = [],
  // The teams among those whose order isn't their lane's own.
  repaired: List<Text> = [],
  left_out: List<LeftOut> = [],
}

pub data LeftOut { team: Text, reason: Text }

// A lane with no layers works, but has no rows.
pub fn Sheet.teams_with_rows(self) -> Size { @orders.count(order => not order.layers.is_empty()) }

// There's an order for each lane that has a working one, and for no other.
pub spec fn are_orders_for(orders: [Lane], library: Library, teams: [Lane]) -> Bool {
  lane = teams.last() else return orders.size == 0
  earlier = teams[..teams.size - 1]
  if not library.can_run(lane.layers) { return are_orders_for(orders, library, earlier) }

  orders.last() is some(order)
    and order.team == lane.team
    and library.is_working_order(order.layers, lane.layers)
    and are_orders_for(orders[..orders.size - 1], library, earlier)
}

pub spec fn team_cells(team: Str, names: [Text]) -> Cells {
  last = names.last() else return []
  team_cells(team, names[..names.size - 1]) + [[team.bytes, signed_decimal(names.size), last.bytes]]
}

pub spec fn sheet_cells(orders: [Lane]) -> Cells {
  last = orders.last() else return [["team".bytes, "position".bytes, "layer".bytes]]
  sheet_cells(orders[..orders.size - 1]) + team_cells(last.team, last.layers)
}

// Read as CSV, the text has just the first line and the rows of those orders.
pub spec fn is_sheet_of(text: [u8], library: Library, teams: [Lane]) -> Bool {
  any orders: List<Lane> {
    are_orders_for(orders, library, teams) and reads_as(text, sheet_cells(orders))
  }
}

pub spec fn reads_as(text: [u8], cells: Cells) -> Bool {
  not text.starts_with("\u{feff}")
    and csv.is_table(text, ',', system.no_limit)
    and csv.table_of(text, ',') == cells
}

pub fn save(workspace: Workspace) -> Sheet {
  claim before io.save(_, text, _) { is_sheet_of(text, workspace.library.value, workspace.lanes) }

  claim if succeeds {
    result.teams_with_rows() == workspace.lanes.count(
      lane => lane.layers.size > 0 and workspace.library.value.can_run(lane.layers)
    )
  }

  // It's replaced in one step, and no other file is written.
  claim never uses files except [io.make_folders, io.save]
  claim io.save.calls.size <= 1 and if succeeds { io.save returned _ }

  sheet = Sheet.of(workspace)
  io.make_folders("{workspace.folder}/{export.folder_name}")
  io.save("{workspace.folder}/{export.folder_name}/{file_name}", encode(rows(sheet.orders)))
  sheet
}

fn Sheet.of(workspace: Workspace) -> Sheet {
  claim are_orders_for(result.orders, workspace.library.value, workspace.lanes)
  claim result.left_out.is_empty()
    == every lane in workspace.lanes { workspace.library.value.can_run(lane.layers) }

  var sheet = Sheet {}
  for at, lane in workspace.lanes {
    invariant are_orders_for(sheet.orders, workspace.library.value, workspace.lanes[..at])

    team = lane.team
    shown = workspace.surveys[at]
    match shown.verdict {
      :works => sheet.orders.push(lane)
      :repairable(layers) => {
        sheet.orders.push(Lane { team, layers })
        sheet.repaired.push(team)
      }
      :impossible => sheet.left_out.push(LeftOut { team, reason: shown.obstacle().heading })
      :unknown(_) => sheet.left_out.push(LeftOut { team, reason: "a list isn't loaded" })
    }
  }

  sheet
}

spec fn as_cells(listed: [List<Text>]) -> Cells { listed.map(row => row.map(cell => cell.bytes)) }

fn rows(orders: [Lane]) -> List<List<Text>> {
  claim as_cells(result) == sheet_cells(orders) and csv.has_valid_row_sizes(result)

  var listed: List<List<Text>> = [["team", "position", "layer"]]
  for team, order in orders {
    invariant as_cells(listed) == sheet_cells(orders[..team]) and csv.has_valid_row_sizes(listed)

    for at, name in order.layers {
      invariant as_cells(listed)
        == sheet_cells(orders[..team]) + team_cells(order.team, order.layers[..at])

      listed.push([order.team, "{at + 1}", name])
    }
  }

  listed
}

fn encode(listed: [List<Text>]) -> Text {
  proved require csv.has_valid_row_sizes(listed)

  claim reads_as(result, as_cells(listed))

  var writer = csv.Writer.for_programs(',')
  for at, row in listed {
    invariant csv.is_written_table(writer.pending_text(), listed[..at], ',', false)

    spec before = writer.pending_text()
    writer.write_row(row)
    proof csv.written_table_grows(writer.pending_text(), before, listed, at, writer)
  }

  proof csv.written_table_reads_back(writer.pending_text(), listed, ',', false)
  writer.take_text()
}
