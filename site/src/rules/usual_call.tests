// A call that's twelve hours over, at 600 dollars an hour, for tests to change a line of.
import ../testing/calls { call_of, mark_all }
import ./call { Call }
import ./terms { Terms }

pub const usual_diary =
  "4 Jan 2027\n0600 NOR tendered\n0800 Commenced loading\n5 Jan 2027\n1800 Completed loading"

// Every suggestion is marked.
pub fn pasted(text: Str) -> Call {
  mark_all(call_of(text, Terms { hours: 24, demurrage: 14_400, despatch: 7200 }))
}

// The usual diary, with more lines at the end of its first day and the start of its second.
pub fn diary_with(lines: Str, next_day: Str = "") -> Text {
  usual_diary.replace("5 Jan 2027", "{lines}\n5 Jan 2027\n{next_day}")
}

pub fn adding(lines: Str, next_day: Str = "") -> Call {
  pasted(diary_with(lines, next_day: next_day))
}
