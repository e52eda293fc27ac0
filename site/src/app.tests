import test_tabs { css, open_blank_tab, open_tab }
import ./testing/pages { bills, diary_field, open_example, standing, start_call }
import ./testing/usual_call { diary_with }

with test_tabs

test "the first visit shows the example's diary and its marks" {
  tab = open_tab("/")
  expect tab.texts(css("h1")) == ["MV Kallang Trader"]
  expect tab.texts(css(".day"))[..2] == ["Mon 14 Dec 2026", "Tue 15 Dec 2026"]
  expect tab.texts(css(".phrase"))[..2]
    == ["05:40 Anchored at Eastern Anchorage", "06:00 NOR tendered"]
  expect tab.count(css(".rail.disputed")) == 5 and tab.count(css(".rail.open")) == 1
}

test "the example's bills are provisional, since its last rain has no end" {
  tab = open_tab("/")
  expect bills(tab) == ["32,500.00", "22,000.00", "10,500.00"]
  expect standing(tab) == "Provisional: 1 query to answer"
  expect tab.texts(css(".bills dd:not(.amount)")) == [
    "Demurrage, paid by charterers",
    "1d 08h 30m over",
    "Demurrage, paid by charterers",
    "22h 00m over",
    "3 of 5 disputes change the bill",
  ]
}

test "a phone shows the bill and the diary in turn" {
  tab = open_tab("/")
  tab.resize(390, 800)
  expect tab.is_visible("The bill for delay") and not tab.is_visible("Port diary")
  expect not tab.overflows_horizontally(css("html"))
  tab.click("Diary")
  expect tab.is_visible("Port diary") and not tab.is_visible("The bill for delay")
}

test "the page survives a clerk who presses anything" {
  set_time_limit(180s)
  tab = open_example()
  tab.run_random_steps(150)
}

test "saved text that can't be read gives way to the example" {
  tab = open_blank_tab()
  tab.store(:local, "port-calls", `{"calls": [], "next_id": 1}`)
  tab.visit("/")
  expect tab.texts(css("h1")) == ["MV Kallang Trader"]
}

test "leaving the page asks first, exactly when there's text that hasn't been saved" {
  set_time_limit(180s)
  (opener, field, saver) = each(
    ("Edit diary", "Vessel", "Save"),
    ("Edit diary", "Port", "Save"),
    ("Paste a diary", diary_field, "Start marking"),
    ("Open Shifting, Mon 14 Dec 15:00", "Comment", "Add"),
  )
  tab = open_example()
  tab.click(opener)
  tab.type(field, "4 Jan 0600 Arrived")
  is_saved = each(false, true)
  if is_saved { tab.click(saver) }
  tab.reload()
  expect tab.browser_messages().size == if is_saved { 0 } else { 1 }
}

test "every tip is on a control that the keyboard can reach" {
  tab = open_example()
  tab.click("Open Rain, Thu 17 Dec 09:00")
  for detail in ["Clock and disputes", "Time sheet", "Contract terms"] {
    tab.click(detail)
    expect tab.count(css("[data-tip]")) == tab.count(css("button[data-tip], input[data-tip]"))
  }
}

test "the first call in README.md works as it's shown" {
  tab = open_example()
  start_call(tab, diary_with("1000-1200 Rain"), 3)
  expect tab.texts(css(".chips .tag")) == ["Laytime", "Cargo work", "Rain"]
  expect standing(tab) == "Final" and bills(tab) == ["6,000.00", "6,000.00", "0.00"]
  tab.click(css(".chips .tag", text: "Rain"))
  tab.click("Dispute it")
  expect standing(tab) == "Final" and bills(tab) == ["7,200.00", "6,000.00", "1,200.00"]
  tab.click("Statement")
  tab.click("Download to print")
  expect tab.downloads().map(file => file.name) == ["MV Merlion final statement.html"]
}
