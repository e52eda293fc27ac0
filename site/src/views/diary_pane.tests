import test_tabs { css }
import ../testing/pages { bills, enter, open_example, paste_call, standing }

with test_tabs

test "a day's rain at the foot of the diary is all counted, with one warning about its date" {
  tab = open_example()
  paste_call(
    tab,
    "MV Merlion",
    """
      4 Jan 2027
      0600 NOR tendered
      0800 Commenced loading
      5 Jan 2027
      1200 Completed loading
      4 Jan 2027
      Rain: 1015-1100, 1420-1535, 2210-2330
      """,
  )
  tab.click("Mark all 5")
  enter(tab, "Hours allowed", "24")
  enter(tab, "Demurrage a day", "14400")
  expect bills(tab) == ["1,600.00", "1,600.00", "0.00"] and standing(tab) == "Final"
  expect tab.texts(css(".phrase"))[2..8] == [
    "10:15 Rain (from)", "11:00 Rain (until)", "14:20 Rain (from)", "15:35 Rain (until)",
    "22:10 Rain (from)", "23:30 Rain (until)",
  ]
  expect tab.texts(css(".note.warning"))
    == ["This time is earlier than the line before it. Check its date."]
  expect tab.texts(css(".entry:has(.warning) .phrase")) == ["10:15 Rain (from)"]
}
