// Writes the teams' working orders to one CSV file. A script attaches the layer in every row, so a
// lane with no working order has no rows.
import csv
import io
import system
import ./export
import ./lanes { Lane }
import ./library { Library }
import ./survey { Survey }
import ./workspace { Workspace }

// Its path inside the workspace's folder.
pub const file = "{export.folder_name}/{file_name}"

const file_name = "teams.csv"

// The rows of a sheet, each with the bytes of its cells.
pub type Cells = List<List<List<u8>>>

// The lane's team, with a working order of its layers if there is one, and otherwise no layers.
pub spec fn is_order_for(order: Lane, library: Library, lane: Lane) -> Bool {
  order.team == lane.team
    and if library.can_run(lane.layers) {
      library.is_working_order(order.layers, lane.layers)
    } else {
      order.layers.size == 0
    }
}

pub spec fn team_cells(team: Str, names: [Text]) -> Cells {
  last = names.last() else return []
  team_cells(team, names[..names.size - 1]) + [[team.bytes, signed_decimal(names.size), last.bytes]]
}

pub spec fn sheet_cells(orders: [Lane]) -> Cells {
  last = orders.last() else return [["team".bytes, "position".bytes, "layer".bytes]]
  sheet_cells(orders[..orders.size - 1]) + team_cells(last.team, last.layers)
}

// Read as CSV, the text has just the first line and the rows of an order for each lane.
pub spec fn is_sheet_of(text: [u8], library: Library, teams: [Lane]) -> Bool {
  any orders: List<Lane> {
    orders.size == teams.size
      and (every at in 0..teams.size { is_order_for(orders[at], library, teams[at]) })
      and reads_as(text, sheet_cells(orders))
  }
}

pub spec fn reads_as(text: [u8], cells: Cells) -> Bool {
  not text.starts_with("\u{feff}")
    and csv.is_table(text, ',', system.no_limit)
    and csv.table_of(text, ',') == cells
}

// Returns how many teams have rows.
pub fn save(workspace: Workspace) -> Size {
  claim before io.save(_, text, _) { is_sheet_of(text, workspace.library.value, workspace.lanes) }

  claim if succeeds {
    result == workspace.lanes.count(
      lane => lane.layers.size > 0 and workspace.library.value.can_run(lane.layers)
    )
  }

  // It's replaced in one step, and no other file is written.
  claim never uses files except [io.make_folders, io.save]
  claim io.save.calls.size <= 1 and if succeeds { io.save returned _ }

  orders = working_orders(workspace)
  io.make_folders("{workspace.folder}/{export.folder_name}")
  io.save("{workspace.folder}/{export.folder_name}/{file_name}", encode(rows(orders)))
  orders.count(order => not order.layers.is_empty())
}

fn working_orders(workspace: Workspace) -> List<Lane> {
  List.filled_by(workspace.lanes.size, team => {
    working_order(workspace.library.value, workspace.lanes[team], workspace.surveys[team].value)
  })
}

// Returns the lane in the order that its own export would give, or with no layers if it has none.
fn working_order(library: Library, lane: Lane, shown: Survey) -> Lane {
  proved require shown.is_of(library, lane.layers)

  claim is_order_for(result, library, lane)

  match shown.verdict {
    :works => lane
    :repairable(names) => Lane { team: lane.team, layers: names }
    :impossible | :unknown(_) => Lane { team: lane.team }
  }
}

spec fn as_cells(listed: [List<Text>]) -> Cells { listed.map(row => row.map(cell => cell.bytes)) }

fn rows(orders: [Lane]) -> List<List<Text>> {
  claim as_cells(result) == sheet_cells(orders) and csv.has_valid_row_sizes(result)

  var listed: List<List<Text>> = [["team", "position", "layer"]]
  for team, order in orders {
    invariant as_cells(listed) == sheet_cells(orders[..team]) and csv.has_valid_row_sizes(listed)

    for at, name in order.layers {
      invariant as_cells(listed)
        == sheet_cells(orders[..team]) + team_cells(order.team, order.layers[..at])

      listed.push([order.team, "{at + 1}", name])
    }
  }

  listed
}

fn encode(listed: [List<Text>]) -> Text {
  proved require csv.has_valid_row_sizes(listed)

  claim reads_as(result, as_cells(listed))

  var writer = csv.Writer.for_programs(',')
  for at, row in listed {
    invariant csv.is_written_table(writer.pending_text(), listed[..at], ',', false)

    spec before = writer.pending_text()
    writer.write_row(row)
    proof csv.written_table_grows(writer.pending_text(), before, listed, at, writer)
  }

  proof csv.written_table_reads_back(writer.pending_text(), listed, ',', false)
  writer.take_text()
}
