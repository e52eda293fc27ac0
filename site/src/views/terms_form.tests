import test_tabs { BrowserTab, css, wait }
import ../testing/pages { bills, enter, open_elsewhere, open_example, standing }

with test_tabs

const net_bills: List<Text> = ["31,687.50", "21,450.00", "10,237.50"]
const refusal = "Commission has to be from 0 to 10%, with up to two decimals."

fn open_with_commission() -> BrowserTab {
  tab = open_example()
  tab.click("Contract terms")
  enter(tab, "Commission", "2.5")
  tab
}

// What's said beside the owners' bill and the charterers'.
fn notes(tab: BrowserTab) -> List<Text> {
  ["owners", "charterers"].map(party => tab.texts(css("[data-party={party}] .commission")).join(""))
}

test "commission starts at 0, and isn't mentioned beside the bills" {
  tab = open_example()
  tab.click("Contract terms")
  expect tab.value("Commission") == "0.00" and notes(tab) == ["", ""]
  expect bills(tab) == ["32,500.00", "22,000.00", "10,500.00"]
}

test "it comes off the bills, the gap and each dispute's prices" {
  tab = open_example()
  tab.click("Contract terms")
  tab.type("Commission", "2.5")
  tab.click("Clock and disputes")
  expect bills(tab) == net_bills and standing(tab) == "Provisional: 1 query to answer"
  expect notes(tab) == ["After 2.5% commission", "After 2.5% commission"]
  expect tab.texts(css(".share")) == ["1,462.50", "0.00", "2,925.00", "5,850.00", "0.00"]
  expect tab.texts(css(".concede[data-party=owners]"))
    == ["−1,462.50", "0.00", "−2,925.00", "−5,850.00", "0.00"]
  expect tab.texts(css(".concede[data-party=charterers]"))
    == ["+1,462.50", "0.00", "+2,925.00", "+3,900.00", "0.00"]
  expect tab.texts(css(".stake")) == ["1,462.50", "no effect", "2,925", "5,850", "no effect"]
  tab.click("Charterers concede Rain, Thu 17 Dec 09:00")
  expect bills(tab) == ["31,687.50", "25,350.00", "6,337.50"]
}

test "a bill of despatch isn't said to be after commission" {
  tab = open_with_commission()
  tab.type("Given as", "hours")
  enter(tab, "Hours allowed", "100")
  expect bills(tab) == ["2,437.50", "5,000.00", "7,437.50"]
  expect notes(tab) == ["After 2.5% commission", ""]
}

test "it can be undone, outlasts a reload, and goes with the call's file" {
  set_time_limit(120s)
  tab = open_with_commission()
  enter(tab, "Commission", "10")
  expect bills(tab) == ["29,250.00", "19,800.00", "9,450.00"]
  tab.click("Undo")
  expect bills(tab) == net_bills and tab.value("Commission") == "2.50"
  tab.reload()
  expect bills(tab) == net_bills and bills(open_elsewhere(tab)) == net_bills
}

test "any other entry is refused with a reason, and nothing is changed" {
  set_time_limit(120s)
  tab = open_with_commission()
  saved = tab.stored(:local, "port-calls")
  for typed in ["10.01", "−1", "-1", "1.255", "1,000", "lots", ""] {
    enter(tab, "Commission", typed)
    expect tab.is_visible(refusal) and tab.value("Commission") == "2.50"
    expect bills(tab) == net_bills and tab.stored(:local, "port-calls") == saved
    tab.click("Dismiss")
    wait(1s)
    expect not tab.is_visible(refusal)
  }
}
