// A call that lies over a weekend, at ten dollars for each minute's delay and five for one saved.
import ../rules/calendar { Calendar }
import ../rules/call { Call }
import ../rules/clock { Minute }
import ../rules/marks { Anchor }
import ../rules/notice { OfficeHours }
import ../rules/terms { Terms }
import ./calls { call_of, mark_all }
import ./dates { holiday_on, weekend }

pub const diary = """
  Friday 8 January 2027
  0900 NOR tendered
  1400 Commenced loading
  Saturday 9 January 2027
  1200 Stopped loading
  Sunday 10 January 2027
  0800-1400 Loading
  Monday 11 January 2027
  0800 Resumed loading
  Tuesday 12 January 2027
  1800 Completed loading
  """

// One mark of cargo work runs from Friday to Tuesday.
pub const unbroken_diary = diary
  .replace("1200 Stopped loading\n", "")
  .replace("0800-1400 Loading\n", "")
  .replace("0800 Resumed loading\n", "")

// Sunday's work ends in words that the page doesn't know.
pub const unended_diary =
  diary.replace("0800-1400 Loading", "0800 Resumed loading\n1400 Stevedores knocked off")

// The agent notes a holiday on Monday, though it was worked.
pub const noted_diary = diary.replace("0800 Resumed", "0000-2400 Public holiday\n0800 Resumed")

pub fn with_sunday(lines: Str) -> Text { diary.replace("Monday 11", "{lines}\nMonday 11") }

pub const weekend_terms = Terms {
  hours: 48,
  demurrage: 14_400,
  despatch: 7200,
  calendar: Calendar { weekly: weekend },
}

pub const long_weekend = Calendar { weekly: weekend, holidays: [holiday_on(11, "Port holiday")] }

pub const office_terms = Terms {
  ..weekend_terms,
  office_hours: OfficeHours { opens: 8 * 60, closes: 17 * 60 },
  notice: 6,
}

// Its six hours of notice have to be ignored.
pub const noon_terms = Terms { ..office_terms, has_noon_rule: true }

// Every suggestion is marked.
pub fn call_under(terms: Terms, text: Str = diary) -> Call { mark_all(call_of(text, terms)) }

pub fn tendered_at(at: Minute, terms: Terms) -> Call {
  var call = call_under(terms)
  call.change_mark(1, mark => mark.move(:owners, :start, Anchor {
    at,
    words: "Agent",
    is_typed: true,
  }))

  call
}
