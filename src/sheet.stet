// Writes the teams' working orders to one CSV file. A script attaches the layer in every row, so a
// lane with no working order has no rows.
import csv
import io
import ./export
import ./lanes { Lane }
import ./workspace { Workspace }

// Its path inside the workspace's folder.
pub const file = "{export.folder_name}/{file_name}"

const file_name = "teams.csv"

// Returns how many teams have rows.
pub fn save(workspace: Workspace) -> Size {
  orders = working_orders(workspace)
  io.make_folders("{workspace.folder}/{export.folder_name}")
  io.save("{workspace.folder}/{export.folder_name}/{file_name}", encode(rows(orders)))
  orders.count(order => not order.layers.is_empty())
}

// Returns each lane in the order that its own export would give, or with no layers if it has none.
fn working_orders(workspace: Workspace) -> List<Lane> {
  List.filled_by(workspace.lanes.size, team => {
    lane = workspace.lanes[team]
    shown = workspace.surveys[team]
    match shown.verdict {
      :works => lane
      :repairable(order) => Lane { team: lane.team, layers: shown.names(order) }
      :impossible | :unknown(_) => Lane { team: lane.team }
    }
  })
}

fn rows(orders: [Lane]) -> List<List<Text>> {
  var listed: List<List<Text>> = [["team", "position", "layer"]]
  for order in orders {
    for at, name in order.layers { listed.push([order.team, "{at + 1}", name]) }
  }

  listed
}

fn encode(listed: [List<Text>]) -> Text {
  var writer = csv.Writer.for_programs(',')
  for row in listed { writer.write_row(row) }
  writer.take_text()
}
