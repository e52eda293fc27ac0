import test_tabs { css, open_blank_tab }
import ../helpers { bills, standing }

with test_tabs

// The page saved this before it read lists. The second shower had no words, and was marked by hand.
const old_call: Str = embed "first_edition_call.json"

test "an old call keeps its marks, comments and bills, and is offered the rain that it missed" {
  tab = open_blank_tab()
  tab.resize(1440, 900)
  if each(true, false) {
    tab.store(
      :local,
      "port-calls",
      `{"next_id": 2, "calls": [{"id": 1, "call": ` + old_call + "}]}",
    )
    tab.visit("/")
  } else {
    tab.visit("/")
    tab.add_file("call.json", "application/json", old_call)
    tab.click("Paste a diary")
    tab.type(css("input[type=file]"), "call.json")
  }

  expect bills(tab) == ["3,150.00", "2,400.00", "750.00"] and standing(tab) == "Final"
  expect tab.count(css(".rail")) == 4 and tab.count(css(".suggestion")) == 1
  tab.click("Mark Rain, Mon 4 Jan 22:10 to 23:30")
  tab.reload()
  expect bills(tab) == ["2,350.00", "1,600.00", "750.00"] and standing(tab) == "Final"
  tab.click("Open Rain, Mon 4 Jan 14:20")
  expect tab.has_text(css(".diary-pane"), "Only drizzle.")
}
