import test_tabs { css, open_tab }

with test_tabs

test "the first visit shows the example's diary and its marks" {
  tab = open_tab("/")
  expect tab.texts(css("h1")) == ["MV Kallang Trader"]
  expect tab.texts(css(".day"))[..2] == ["Mon 14 Dec 2026", "Tue 15 Dec 2026"]
  expect tab.texts(css(".phrase"))[..2]
    == ["05:40 Anchored at Eastern Anchorage", "06:00 NOR tendered"]
  expect tab.count(css(".rail.disputed")) == 5 and tab.count(css(".rail.open")) == 1
}
