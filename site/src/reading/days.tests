// The day that each line is put on, from the pasted text to the bill and its queries.
import ../rules/line_queries { outcome }
import ../rules/usual_call { adding, approving, pasted, usual_diary }

test "a remark about another day moves no later line, and is queried" {
  remark = each("ETD 7 Jan 0600", "Master's remark: NOR was tendered at 0600 on 4 Jan")
  call = adding("", next_day: remark)
  expect outcome(call) == ["7,200.00", remark]
  expect outcome(approving(call)) == ["7,200.00"]
}

test "it isn't queried as the last line, and a date that begins a line still sets the day" {
  text = each(
    "{usual_diary}\nETD 7 Jan 0600",
    usual_diary.replace("5 Jan 2027", "5 Jan 0900 Hold 2 opened"),
  )
  expect outcome(pasted(text)) == ["7,200.00"]
}
