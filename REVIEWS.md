# Reviews

Bugs 1, 2, 8, 9 and 10 below have been mended, and "One stoppage answers for its whole line" is now
queried. The rest are open.

## 9 Jan 2027, at 64fa640

**Tried,** on the page in Chromium: remarks and estimates inside a diary, words that resemble an
event, double clicks, edits to a marked diary, two tabs, full storage, a file that's cut short or
has a bad term, odd entries in the terms, a 90-day call with 631 marks, a mistyped year, and 150
random steps. Bills with overlaps, a repeated shower and 3.75% commission matched sums done by
hand, and conceding moved a bill by its price. I found nothing wrong with the clock, the prices or
the commission, and nothing slow. The bugs are in what those are given.

Unless a case says otherwise, paste this diary, allow 24 hours, enter demurrage of 14,400 and
despatch of 7,200, and press "Mark all". As it stands it's rightly Final at 7,200.00, and an hour of
demurrage is 600.00. Every wrong bill below is called Final, with no query.

    4 Jan 2027
    0600 NOR tendered
    0800 Commenced loading
    5 Jan 2027
    1800 Completed loading

### Bugs, worst first

**1. A remark that cites another day moves the lines after it to that day.** Add either line under
"5 Jan 2027". The bill should stay 7,200.00, since neither is a heading or begins with a date, and
loading was still completed on 5 Jan.

| Line | What the page did |
|-|-|
| `ETD 7 Jan 0600` | Ends laytime on 7 Jan at 18:00, and bills 36,000.00. Nothing is flagged. |
| `Master's remark: NOR was tendered at 0600 on 4 Jan` | Ends laytime on 4 Jan at 18:00, and bills 3,600.00 of despatch. The remark is flagged as out of order, but the moved line isn't, and the statement has no "Days to check". |

**2. A period of ordinary work is suggested as a stoppage.** Add one line after "0800 Commenced
loading". The bill should stay 7,200.00, since none of these records a stoppage. README.md has "Day
shift resumed loading" as work, and `1400 Rain forecast` is rightly passed over.

| Line | Suggested as | Bill |
|-|-|-|
| `0800-2000 Day shift loading` | Shifting | 0.00 |
| `0800-1700 Loading, weather fine` | Rain | 1,800.00 |
| `0800-1600 Loading, no breakdowns` | Ship's breakdown | 2,400.00 |
| `1400-1800 Rain forecast` | Rain | 4,800.00 |

**3. Laytime is suggested from or to the wrong phrase.** It should run from the notice until the
cargo is done.

| Change | Right bill | What the page did |
|-|-|-|
| Begin 4 Jan with `0600 Arrived, unable to tender NOR`, `2000 NOR tendered` and `2200 Commenced loading` | 600.00 of despatch | Starts at 06:00, and bills 7,200.00 of demurrage |
| End with `1030 Completed loading (pilot booked at 1400)` | 2,700.00 | Ends at 14:00, and bills 4,800.00 |
| End with `1030 Completed loading ETD 18:00` | 2,700.00 | Ends at 18:00, and bills 7,200.00 |
| End with `1030 Completed loading`, and then `1600 Bunker hose disconnected` or `1600 Completed cargo survey` | 2,700.00 | Ends at 16:00, and bills 6,000.00 |
| End with `0900 Completed loading hold 1` and `0900-1800 Loading hold 2` | 7,200.00, or a query for the end | Ends at 09:00, with Cargo work marked until 18:00, and bills 1,800.00 |

**4. A line that says a stoppage is still going on ends it.** Add one pair after "0800 Commenced
loading". Each stoppage has no end, so SPEC.md calls for a query, which "Crane 2 still not repaired"
does get. The page ends each at 11:00, and bills 6,600.00.

- `1000 Crane 2 broke down` and `1100 Crane 2 still isn't repaired`
- `1000 Crane 2 broke down` and `1100 Crane 2 repairs suspended`
- `1000 Rain commenced` and `1100 Rain hasn't stopped`
- `1000 Rain commenced` and `1100 Gangs stopped by rain`

**5. Correcting the dates moves a dispute to another event.** Paste this diary instead, mark all,
and dispute the first shower. The bills are 7,200.00 and 6,000.00.

    3 Jan 2027
    0600 NOR tendered
    1400-1600 Rain
    4 Jan 2027
    1400-1600 Rain
    1800 Completed loading

In one edit, correct the headings to 4 Jan and 5 Jan. The dispute should stay on the first shower,
now on 4 Jan, with the same bills, as it does if that diary is pasted afresh. The page puts it on
the second shower and says that it "Makes no difference". Both bills are 6,000.00, so the owners
lose 1,200.00.

**6. A double click answers two queries.** Add `1000 Rain commenced` and `1400 Crane 2 broke down`
after "0800 Commenced loading". Press "Use the suggestion" and not "Mark all", and then double-click
the first "Not an event". The breakdown should still be queried, as it is after one click. The page
turns down both and says Final, and after a reload nothing shows that it did. "It's still right"
also answers two marks that are in doubt. "It's right as it stands" is tested against just this.

**7. The ship's breakdown is suggested as the shore's.** Add `1000-1400 Ship's crane broke down,
terminal informed` after "0800 Commenced loading". The bill should be 4,800.00, as it is without the
last two words. The page suggests Shore breakdown, at 50%, and bills 6,000.00.

### For the owner to decide

These follow README.md's rules or its stated limits, but each gave a Final bill that could hurt.
Lines go after "0800 Commenced loading".

- **A turned-down event stays so when the diary gives it an end.** Answer "Not an event" to `1000
  Rain commenced`, and then add `1600 Rain stopped`. Nothing is suggested, queried or listed, and
  the bill is 7,200.00 and not 3,600.00. Only Undo brings a suggestion back, until a reload.
- **Common words aren't on the lists.** `1000-1400 Crane break down`, `1000-1400 Stopped due to
  strong wind` and `1000-1400 Too wet to work` are neither suggested nor queried. Each is worth up
  to 2,400.00.
- **One stoppage answers for its whole line.** `Stopped 1000-1130 and 1400-1500 for rain` takes off
  only the second period, and bills 6,600.00 and not 5,700.00.
- **A mark follows its words to another event.** Dispute `1400-1600 Rain`. In one edit, delete it
  and add `0100-0200 Rain` on 5 Jan. The new shower takes over the dispute.
- **Any restart ends the rain that stopped the work.** After `1000 Rain commenced, loading stopped`,
  `1100 Hot work commenced` ends the rain at 11:00. So does `0800 Resumed loading` the next morning,
  which takes off 22 hours although the diary never says when the rain stopped.
- **A day can be lost or gained.** With "Next day" or "Log for Tuesday" in place of "5 Jan 2027",
  the bill is 3,600.00 of despatch. Under 5 Jan, `0900 Hold 2 opened`, `2300 coils loaded so far`
  and `1000 Hold 3 opened` add a day, for 21,600.00. That one is flagged, and in "Days to check".
- **A time in UTC is read as the port's.** `1000 LT (0200 UTC) Rain commenced` and `1200 LT (0400
  UTC) Rain stopped` put the rain at 02:00 to 04:00, and bill 7,200.00 and not 6,000.00.
- **Work that ends in unknown words is charged through the night.** Take the usual weekend and a
  used rate of 100%. On Saturday 9 Jan write `0600 NOR tendered`, `0800 Commenced loading` and `1400
  Gangs off`, and on 10 Jan `0800-1800 Loading` and `1800 Completed loading`. The bill is 7,200.00
  of demurrage, where the time that was worked gives 1,800.00 of despatch.

## 9 Jan 2027, a second review, at 47fca3c

**Tried,** on the released site in Chromium, where the review above didn't look: dates on timed
lines, typed times, the calendar's terms, the statement, its document and the CSV, a call's file in
another browser, three older calls' files, deleting one call among several and from another tab,
Undo, double clicks outside the queries, a phone's screen, and a diary pasted twice. The files kept
markup and odd characters as text, and a reopened call gave the same statement. Deleting kept the
other calls. With 180 disputes over 60 days, no step took two seconds.

The cases use the diary and terms at the top of the review above, and go on from its numbers. Every
wrong bill is again called Final, with no query.

### Bugs, worst first

**8. A day that's written on a timed line is ignored.** Replace the diary's last two lines with one
of these. Each says 5 Jan, so the bill should stay 7,200.00, or the line should be queried. The page
ends laytime on 4 Jan and bills 3,600.00 of despatch, with nothing flagged.

- `Completed loading at 1800 on Tuesday 5 Jan 2027`, which is read rightly without "Tuesday"
- `1800 Completed loading on 5 Jan`
- `Completed loading 1800 (5 Jan 2027)`
- `Completed loading: 1800 hrs / 05.01.2027`
- `1800 | 05/01/2027 | Completed loading`
- `5/1 1800 Completed loading` or `Tue 1800 Completed loading`, though "5/1" and "Tue" are queried
  on lines of their own

Stoppages are hit too. After "0800 Commenced loading", `Rain from 1000 to 1100 on Tuesday 5 Jan`
takes off one hour on Monday, and bills 6,600.00. Without "Tuesday" it's 3,900.00 of despatch.

**9. Correcting the dates stretches a mark that has a typed time.** Paste this diary instead, and
mark all. Press "Give it an end", and type 12:00 on 5 Jan. It's rightly Final at 6,000.00.

    5 Jan 2027
    0600 NOR tendered
    0800 Commenced loading
    1000 Rain commenced
    6 Jan 2027
    1800 Completed loading

In one edit, correct the headings to 4 Jan and 5 Jan. The mark should be queried, since the clerk
gave two hours of rain, and the corrected diary bills 6,000.00 if it's pasted afresh and ended at
noon. The page moves the start and not the end, takes off 26 hours, and bills 4,200.00 of despatch.
A typed start does the same. Take the usual diary dated 3 and 4 Jan, dispute Laytime, and type 07:00
on 3 Jan as the charterers' start. Correcting the dates takes their bill from 6,600.00 to 21,000.00.

**10. A stoppage with no end takes the end of another.** Add `1000 Rain commenced` or `1000 Crane 2
broke down` after "0800 Commenced loading", and it's rightly queried. It should still be after each
of these, since the diary still doesn't say when it ended.

| After | Add | What the page did |
|-|-|-|
| The rain | Under 5 Jan, `0200-0300 Rain` and `0300 Rain stopped` | Runs the first shower for 17 hours, and bills 1,500.00 of despatch |
| The rain | `2000 Rain commenced`, `2100 Rain stopped` and `2130 Weather cleared` | Runs it until 21:30, and bills 300.00 |
| The rain | `2000 Rain commenced`, and `2100 Rain stopped` twice | Runs it until 21:00, and bills 600.00 |
| The crane | `1100 Gangway repaired` or `1100 Master back on board` | Ends the breakdown at 11:00, and bills 6,600.00 |

**11. Finishing one hold ends all the cargo work, so used time goes unbilled.** Set the usual
weekend and a used rate of 100%, and paste this diary, which is a Saturday's.

    9 Jan 2027
    0600 NOR tendered
    0800 Commenced loading
    1300 Hold 1 loading completed, hold 2 continues
    2200 Completed loading

Loading went on until 22:00, so it should be 2,400.00 of despatch, as it is without the 13:00 line.
The page ends Cargo work at 13:00, suggests no more, and bills 5,100.00 of despatch. `1300 Completed
loading hold 1` and `1300 Completed cargo sampling` do the same.

**12. A diary with no year is put in the future, against its own weekdays.** On 9 Jan 2027, set the
usual weekend and paste this diary.

    Friday 3 July
    0600 NOR tendered
    0800 Commenced loading
    Saturday 4 July
    1100 Completed loading

Those are days of 2026, and with that year written it's 3,000.00 of demurrage. The page puts them on
Saturday 3 and Sunday 4 July 2027, and bills 5,400.00 of despatch. It shows those dates, but doesn't
flag them or list "Days to check", though README.md says that a guessed date is flagged.

**13. Figures that aren't a time move laytime.** The bill should stay 7,200.00.

| Change | What the page did |
|-|-|
| End with `1800 Completed loading at 2000 MTPH`, or `tph` | Ends at 20:00, and bills 8,400.00. "MT/hr" is read rightly. |
| Write each line with Singapore's offset, as in `2027-01-04T06:00+08:00 NOR tendered` | Puts all three events at 08:00, and bills 0.00. It's right without the offset. |

### For the owner to decide

- **A heading's weekday isn't checked.** With `Tuesday 6 Jan 2027` for "5 Jan 2027", the bill is
  21,600.00, though 6 Jan is a Wednesday. With `Tuesday 5th`, it's 3,600.00 of despatch. Neither is
  queried.
- **"It isn't disputed" can give the charterers their claim.** Add `1000-1200 Rain` and `1600
  Hatches opened`, for 6,000.00. Dispute the rain, move the charterers' end to 16:00, and press that
  button. Both bills become 3,600.00, and the statement records no concession.
- **The statement doesn't own up to two of the clerk's decisions.** If `1000-1600 Rain` is turned
  down, the document never mentions rain. If an agreed mark with no comment has a typed end, the
  document doesn't say that it's not from the diary, or give "Who says so".
- **A stoppage that the diary gives twice can hide its dispute's price.** Add `1000 Rain commenced`
  and `1200 Rain stopped`, and at the foot a summary, `4 Jan 1000-1200 Rain`. "Mark all" marks both.
  Disputing one "Makes no difference", as the other covers it, though that shower is worth 1,200.00.
- **Two calls in one paste become one laytime.** Add a second port's `0600 NOR tendered` on 15 Jan,
  with discharging from 08:00 until 06:00 on 16 Jan. The voyage between is billed, for 158,400.00.
- **A file that's opened can't be told from the call that it came from.** The Calls menu gives both
  the same name and date, so the clerk could delete the wrong one for good.
- **Ctrl+Z doesn't undo a term while its field has the focus.** Enter 12000 for the example's
  demurrage, and press it. The field shows 24000.00 again, while the bills stay at the new rate.
  Pressing Undo then puts 12000.00 back.
