import test_tabs { css }
import ../testing/pages { open_example, paste_call, phrase }

with test_tabs

test "the statement is downloaded, and says whether it's final" {
  tab = open_example()
  tab.click("Statement")
  expect tab.texts(css(".stamp")) == ["Provisional: 1 query to answer"]
    and tab.count(css(".paper h4")) == 8
  tab.click("Download to print")
  tab.click("Close the statement")
  tab.click("Give it an end")
  tab.click(phrase("23:00 Hatches reopened"))
  tab.click("Statement")
  tab.click("Disputes as CSV")
  tab.click("Copy as text")
  expect tab.downloads().map(file => file.name)
    == ["MV Kallang Trader provisional statement.html", "MV Kallang Trader final statement.csv"]
  expect tab.downloads()[0].text().contains("USD 32,500.00 (provisional)")
  expect (tab.copied() else "").contains("- Owners' reading: USD 30,500.00. Demurrage")
}

test "there's no statement until there's a bill" {
  tab = open_example()
  paste_call(tab, "MV Merlion", "4 Jan 2027\n0600 NOR tendered")
  expect tab.is_disabled("Statement")
}
