// Builds a lane in the built program, repairs and exports it, and finds it again in a second run.
import io
import ./driver

fn main() {
  io.make_folders("site")
  io.save("site/dialer.layer", "file 2 audio.dll\nneed 2 audio.dll")
  io.save("site/player.layer", "file 1 AUDIO.DLL")
  driver.drive((edit session) => {
    session.press("", "Loaded 2 file lists")
    session.press("nSales\ra\r\r", "Added player on top. Breaks dialer.")
    session.press("\x1b", "r repair")
    session.press("r", "Repaired. Mends dialer.")
  })

  driver.drive((edit session) => {
    session.press("", "Works")
    session.press("e", "Exported this order")
    session.press("E", "Exported 1 team to exports/teams.csv.")
  })

  exported = io.read_text("site/exports/Sales.txt")
  if not exported.contains("1. dialer\n2. player\n") { panic("the export is wrong: {exported}") }

  sheet = io.read_text("site/exports/teams.csv")
  if sheet != "team,position,layer\r\nSales,1,dialer\r\nSales,2,player\r\n" {
    panic("the sheet is wrong: {sheet}")
  }
}
