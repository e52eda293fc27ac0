import test_tabs { css }
import ../testing/pages { bills, enter, open_example, paste_call, phrase, standing, start_call }
import ../testing/usual_call { diary_with }

with test_tabs

test "the statement is downloaded, and says whether it's final" {
  tab = open_example()
  tab.click("Statement")
  expect tab.texts(css(".stamp")) == ["Provisional: 1 query to answer"]
    and tab.count(css(".paper h4")) == 8
  tab.click("Download to print")
  tab.click("Close the statement")
  tab.click("Give it an end")
  tab.click(phrase("23:00 Hatches reopened"))
  tab.click("Statement")
  tab.click("Disputes as CSV")
  tab.click("Copy as text")
  expect tab.downloads().map(file => file.name)
    == ["MV Kallang Trader provisional statement.html", "MV Kallang Trader final statement.csv"]
  expect tab.downloads()[0].text().contains("USD 32,500.00 (provisional)")
  expect (tab.copied() else "").contains("- Owners' reading: USD 30,500.00. Demurrage")
}

test "there's no statement until there's a bill" {
  tab = open_example()
  paste_call(tab, "MV Merlion", "4 Jan 2027\n0600 NOR tendered")
  expect tab.is_disabled("Statement")
}

test "the preview has just the sections that have something to say, in order" {
  tab = open_example()
  start_call(tab, diary_with("1000-1200 Rain\n1400-1600 Rain"), 4)
  enter(tab, "Commission", "2.5")
  tab.click("Open Rain, Mon 4 Jan 10:00")
  enter(tab, "Agreed percentage that counts", "50")
  tab.click("Open Rain, Mon 4 Jan 14:00")
  tab.click("Dispute it")
  expect standing(tab) == "Final" and bills(tab) == ["6,435.00", "5,265.00", "1,170.00"]
  tab.click("Statement")
  expect tab.texts(css(".paper h3")) == [
    "The bill", "Commission", "Disputed passages", "Other agreed marks with their own rate",
    "The clock", "Terms",
  ]
}
