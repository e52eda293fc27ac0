// Diaries that could give a wrong final bill where calendar time counts if it's used.
import ./calendar { january }
import ./terms { Terms }
import ./weekend { account_for, call_under, figures_for, unended_diary, weekend_terms }

const unless_used = Terms { ..weekend_terms, used_rate: 100 }

test "work with no end isn't charged through the night without a query" {
  last_line = each(
    "1400 Stevedores knocked off",
    "1400 End of shift",
    "1400 Stopped for the day",
    "1400 Operations suspended",
    "",
  )
  call = call_under(unless_used, unended_diary.replace("1400 Stevedores knocked off", last_line))
  expect figures_for(call).owners.bill == 22_200_00 and account_for(call).queries.size == 1
  work = call.marks.map(mark => mark.reading(:owners)).filter(reading => reading.label == :work)
  expect work.size == 3 and work[1].start.at == january(10, 8) and work[1].end?.at == january(11, 8)
}
