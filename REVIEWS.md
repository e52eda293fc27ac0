# Reviews

## 9 Jan 2027, at 64fa640

**Tried,** on the page in Chromium: remarks and estimates inside a diary, words that resemble an
event, double clicks, edits to a marked diary, two tabs, full storage, a file that's cut short or
has a bad term, odd entries in the terms, a 90-day call with 631 marks, a mistyped year, and 150
random steps. Bills with overlaps, a repeated shower and 3.75% commission matched sums done by
hand, and conceding moved a bill by its price. I found nothing wrong with the clock, the prices or
the commission, and nothing slow. The bugs are in what those are given.

Unless a case says otherwise, paste this diary, allow 24 hours, enter demurrage of 14,400 and
despatch of 7,200, and press "Mark all". As it stands it's rightly Final at 7,200.00, and an hour of
demurrage is 600.00. Every wrong bill below is called Final, with no query.

    4 Jan 2027
    0600 NOR tendered
    0800 Commenced loading
    5 Jan 2027
    1800 Completed loading

### Bugs, worst first

**1. A remark that cites another day moves the lines after it to that day.** Add either line under
"5 Jan 2027". The bill should stay 7,200.00, since neither is a heading or begins with a date, and
loading was still completed on 5 Jan.

| Line | What the page did |
|-|-|
| `ETD 7 Jan 0600` | Ends laytime on 7 Jan at 18:00, and bills 36,000.00. Nothing is flagged. |
| `Master's remark: NOR was tendered at 0600 on 4 Jan` | Ends laytime on 4 Jan at 18:00, and bills 3,600.00 of despatch. The remark is flagged as out of order, but the moved line isn't, and the statement has no "Days to check". |

**2. A period of ordinary work is suggested as a stoppage.** Add one line after "0800 Commenced
loading". The bill should stay 7,200.00, since none of these records a stoppage. README.md has "Day
shift resumed loading" as work, and `1400 Rain forecast` is rightly passed over.

| Line | Suggested as | Bill |
|-|-|-|
| `0800-2000 Day shift loading` | Shifting | 0.00 |
| `0800-1700 Loading, weather fine` | Rain | 1,800.00 |
| `0800-1600 Loading, no breakdowns` | Ship's breakdown | 2,400.00 |
| `1400-1800 Rain forecast` | Rain | 4,800.00 |

**3. Laytime is suggested from or to the wrong phrase.** It should run from the notice until the
cargo is done.

| Change | Right bill | What the page did |
|-|-|-|
| Begin 4 Jan with `0600 Arrived, unable to tender NOR`, `2000 NOR tendered` and `2200 Commenced loading` | 600.00 of despatch | Starts at 06:00, and bills 7,200.00 of demurrage |
| End with `1030 Completed loading (pilot booked at 1400)` | 2,700.00 | Ends at 14:00, and bills 4,800.00 |
| End with `1030 Completed loading ETD 18:00` | 2,700.00 | Ends at 18:00, and bills 7,200.00 |
| End with `1030 Completed loading`, and then `1600 Bunker hose disconnected` or `1600 Completed cargo survey` | 2,700.00 | Ends at 16:00, and bills 6,000.00 |
| End with `0900 Completed loading hold 1` and `0900-1800 Loading hold 2` | 7,200.00, or a query for the end | Ends at 09:00, with Cargo work marked until 18:00, and bills 1,800.00 |

**4. A line that says a stoppage is still going on ends it.** Add one pair after "0800 Commenced
loading". Each stoppage has no end, so SPEC.md calls for a query, which "Crane 2 still not repaired"
does get. The page ends each at 11:00, and bills 6,600.00.

- `1000 Crane 2 broke down` and `1100 Crane 2 still isn't repaired`
- `1000 Crane 2 broke down` and `1100 Crane 2 repairs suspended`
- `1000 Rain commenced` and `1100 Rain hasn't stopped`
- `1000 Rain commenced` and `1100 Gangs stopped by rain`

**5. Correcting the dates moves a dispute to another event.** Paste this diary instead, mark all,
and dispute the first shower. The bills are 7,200.00 and 6,000.00.

    3 Jan 2027
    0600 NOR tendered
    1400-1600 Rain
    4 Jan 2027
    1400-1600 Rain
    1800 Completed loading

In one edit, correct the headings to 4 Jan and 5 Jan. The dispute should stay on the first shower,
now on 4 Jan, with the same bills, as it does if that diary is pasted afresh. The page puts it on
the second shower and says that it "Makes no difference". Both bills are 6,000.00, so the owners
lose 1,200.00.

**6. A double click answers two queries.** Add `1000 Rain commenced` and `1400 Crane 2 broke down`
after "0800 Commenced loading". Press "Use the suggestion" and not "Mark all", and then double-click
the first "Not an event". The breakdown should still be queried, as it is after one click. The page
turns down both and says Final, and after a reload nothing shows that it did. "It's still right"
also answers two marks that are in doubt. "It's right as it stands" is tested against just this.

**7. The ship's breakdown is suggested as the shore's.** Add `1000-1400 Ship's crane broke down,
terminal informed` after "0800 Commenced loading". The bill should be 4,800.00, as it is without the
last two words. The page suggests Shore breakdown, at 50%, and bills 6,000.00.

### For the owner to decide

These follow README.md's rules or its stated limits, but each gave a Final bill that could hurt.
Lines go after "0800 Commenced loading".

- **A turned-down event stays so when the diary gives it an end.** Answer "Not an event" to `1000
  Rain commenced`, and then add `1600 Rain stopped`. Nothing is suggested, queried or listed, and
  the bill is 7,200.00 and not 3,600.00. Only Undo brings a suggestion back, until a reload.
- **Common words aren't on the lists.** `1000-1400 Crane break down`, `1000-1400 Stopped due to
  strong wind` and `1000-1400 Too wet to work` are neither suggested nor queried. Each is worth up
  to 2,400.00.
- **One stoppage answers for its whole line.** `Stopped 1000-1130 and 1400-1500 for rain` takes off
  only the second period, and bills 6,600.00 and not 5,700.00.
- **A mark follows its words to another event.** Dispute `1400-1600 Rain`. In one edit, delete it
  and add `0100-0200 Rain` on 5 Jan. The new shower takes over the dispute.
- **Any restart ends the rain that stopped the work.** After `1000 Rain commenced, loading stopped`,
  `1100 Hot work commenced` ends the rain at 11:00. So does `0800 Resumed loading` the next morning,
  which takes off 22 hours although the diary never says when the rain stopped.
- **A day can be lost or gained.** With "Next day" or "Log for Tuesday" in place of "5 Jan 2027",
  the bill is 3,600.00 of despatch. Under 5 Jan, `0900 Hold 2 opened`, `2300 coils loaded so far`
  and `1000 Hold 3 opened` add a day, for 21,600.00. That one is flagged, and in "Days to check".
- **A time in UTC is read as the port's.** `1000 LT (0200 UTC) Rain commenced` and `1200 LT (0400
  UTC) Rain stopped` put the rain at 02:00 to 04:00, and bill 7,200.00 and not 6,000.00.
- **Work that ends in unknown words is charged through the night.** Take the usual weekend and a
  used rate of 100%. On Saturday 9 Jan write `0600 NOR tendered`, `0800 Commenced loading` and `1400
  Gangs off`, and on 10 Jan `0800-1800 Loading` and `1800 Completed loading`. The bill is 7,200.00
  of demurrage, where the time that was worked gives 1,800.00 of despatch.
