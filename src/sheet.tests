import ./desk

with Fs, Disk, FileInfo, FileControl = desk.demo_disk()

const header = "team,position,layer\r\n"

// The whole sheet that has these rows.
fn sheet_of(lines: [Text]) -> Text { header + lines.map(line => "{line}\r\n").join("") }

fn saved_sheet() -> Text { io.read_text("site/exports/teams.csv") }

test "the demo's sheet has Billing repaired, Sales as it is, and nothing of Quality's circle" {
  expect save(Workspace.load("site")) == 2
  expect saved_sheet() == sheet_of([
    "Billing,1,billing-portal",
    "Billing,2,hardening",
    "Billing,3,softphone",
    "Billing,4,crm",
    "Billing,5,windows-11",
    "Sales,1,vc-runtime",
    "Sales,2,crm",
    "Sales,3,softphone",
    "Sales,4,windows-11",
  ])
}

test "a name is only quoted if it has to be, and isn't altered to suit a spreadsheet" {
  (name, cell): (Text, Text) = each(
    ("a,b", `"a,b"`),
    (`"`, `""""`),
    ("=1+1", "=1+1"),
    ("-old", "-old"),
    ("007", "007"),
    (" a; b ", " a; b "),
    ("crm (top)", "crm (top)"),
  )

  expect encode(rows([Lane { team: name, layers: [name] }])) == sheet_of(["{cell},1,{cell}"])
}

test "any names read back exactly" (orders: List<Lane>) {
  lines = csv.rows(encode(rows(orders)), ',')[1..]
  expect lines.map(cells => (cells[0], cells[2]))
    == orders.flat_map(order => order.layers.map(name => (order.team, name)))
}
