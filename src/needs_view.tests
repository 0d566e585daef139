import io
import ./desk { Desk, down, right }

with Fs, Disk, FileInfo, FileControl = desk.demo_disk()

test "each broken need says what's in its way, until it's repaired" {
  var seat = Desk()
  seat.press("2")
  expect seat.shows("[2 Broken (2)]")
  expect seat.shows(`✗ softphone needs 14.38 of Windows\System32\msvcp140.dll`)
  expect seat.shows("crm has 14.29, and sits above softphone.")
  expect seat.shows(
    "hardening deletes Internet Explorer, and sits above billing-portal or windows-11."
  )
  seat.press("\t{down}\r")
  expect seat.shows("▸ crm has 14.29, and decides")
  seat.press("\rr")
  expect seat.shows("Every application gets the copies that it needs.")
}

test "a missing copy names the layers that could supply it" {
  io.save("site/ivr.layer", "need 3.0 program files/recorder/record.exe\nneed 1 nowhere")
  var seat = Desk()
  seat.press("{right}aivr\r{desk.escape}2")
  expect seat.shows("1 broken, copy missing")
  expect seat.shows("No layer in this lane has that copy, but recorder has it.")
  expect seat.shows("No layer has that copy.")
  seat.press("\t{down}\r")
  expect seat.shows("No layer in this lane has it.")
  seat.press("\r3")
  expect seat.shows("Keeping these isn't enough")
}

test "the rules say which layers must sit above which, and whether they do" {
  var seat = Desk()
  seat.press("3")
  expect seat.shows("✗ softphone must sit above crm")
    and seat.shows("✓ crm must sit above windows-11")
  seat.press(right)
  expect seat.shows("✓ softphone or vc-runtime must sit above crm")
}

test "a repair that fails shows the circle" {
  var seat = Desk()
  seat.press("{right}{right}r")
  expect seat.shows("↻ softphone must sit above recorder")
    and seat.shows("↻ recorder must sit above softphone")
  expect seat.shows(
    `recorder needs 1.1 of Program Files\Common Files\Audio\opus.dll, and softphone has 1.4.`
  )
}

test "with a list missing, nothing is called broken or working" {
  io.remove("site/crm.layer")
  var seat = Desk()
  seat.press(each("2", "3"))
  expect seat.shows("? crm isn't loaded: there's no such file") and not seat.shows("✗")
}
