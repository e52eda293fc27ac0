// Which phrases say that cargo work started, or started again.
import ../../testing/calls { today }
import ../diary

fn restarts_in(lines: Str) -> Int { diary.read("4 Jan\n{lines}", today).restarts.size }

test "each of the six verbs makes a restart, wherever it and the time are written" {
  verb = each(
    "commenced",
    "started",
    "began",
    "resumed",
    "recommenced",
    "restarted",
    "re-commenced",
    "re-started",
  )
  work = each("loading", "discharging", "cargo operations", "work")
  line = each(
    "0800 {verb} {work}",
    "0800 - {work} {verb}",
    "{work} {verb} at 0800",
    "0800 {work} - {verb}",
    "0800\n{verb} {work}",
  )
  expect restarts_in(line) == 1
}

test "a restart isn't missed because of the other words in its phrase" {
  words = each(
    "RESUME LOADING",
    "Start of discharge",
    "Loading (resumed)",
    "No. 2 hold loading resumed",
    "Resumed loading without delay",
    "Resumed loading after rain",
    "Rain stopped, loading resumed",
    "Rain stopped loading resumed",
    "Rain stopped & resumed loading",
    "Day shift commenced loading",
    "Commenced discharging at anchorage",
    "Resumed loading to complete hold 1",
    "Completed loading hold 1, commenced loading hold 2",
    "Resumed loading, Master protests",
  )
  expect restarts_in("0800 {words}") == 1
}

test "work that's denied, awaited or talked about hasn't restarted, and nor has anything else" {
  words = each(
    "Loading not resumed",
    "Loading hasn't resumed",
    "Loading not yet commenced",
    "No loading started",
    "Unable to resume loading",
    "Ready to commence loading",
    "Loading will resume tomorrow",
    "Loading to be restarted",
    "Start of loading delayed",
    "Resumption of loading not possible",
    "Awaiting commencement of loading",
    "Loading resumed (expected)",
    "Agent says loading resumed",
    "Loading continuing",
    "Cargo tendered",
    "Commenced cargo survey",
    "Repair work commenced",
    "Commenced shifting to loading berth",
    "Rain started during loading",
    "Rain started loading stopped",
    "Stopped loading commenced bunkering",
    "Stopped loading - commenced bunkering",
  )
  expect restarts_in("0800 {words}") == 0
}

test "a period is no restart, whether or not it has an end" {
  line = each("0800-1400 Resumed loading", "Loading resumed from 0800", "Loading resumed 0800-")
  expect restarts_in(line) == 0
}

test "a time isn't taken for a restart because it shares its words with one" {
  line = each(
    "Loading commenced 0800 completed 1400",
    "Commenced loading at 08:00 stopped at 14:00",
    "1200 Stopped loading 1300 Resumed loading",
  )
  expect restarts_in(line) == 0
}
