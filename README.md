# Port Time

When a cargo ship stays in port longer than agreed, the charterers who hired it pay its owners for
the delay. This page is for the clerk who works out that bill. You paste the port's diary, mark the
work, rain and breakdowns in it, and see which disputed passages change the bill. The page has no
server, and it keeps your calls in the browser.

## Run it and try it

The page is written in Stet, whose pages are experimental and have been tried mostly in Chromium.
You need Stet and Node 22.15 or later, and the tests need Chromium too.

    stet run --watch    # serves the page at http://127.0.0.1:8080
    stet test           # runs the tests
    stet prove          # proves the claims
    stet release        # writes the site to site/dist

The page opens on a made-up call, with five disputes and one query. To work out a bill of your own,
follow these steps. In a narrow window, the diary and the bill are on separate tabs.

1. Press **Paste a diary**. Type "MV Merlion" as the vessel, paste this diary, and press **Start
   marking**. "NOR" is the ship's notice of readiness.

       4 Jan 2027
       0600 NOR tendered
       0800 Commenced loading
       1000-1200 Rain
       5 Jan 2027
       1800 Completed loading

2. Press **Mark all 3** to take the page's suggestions, which are Laytime, Cargo work and Rain. The
   mark labelled *Laytime* says when the clock runs.
3. Under **Contract terms**, enter 24 for **Hours allowed**, 14400 for **Demurrage a day** and 7200
   for **Despatch a day**, pressing Enter after each. *Demurrage* is the price of delay, and
   *despatch* is what the owners pay for time that's saved.
4. Read the bill, which is **Final** at **USD 6,000.00** for both parties. The clock ran for 36
   hours, less 2 of rain, so the ship was 10 hours over at 600.00 an hour.
5. Press the **Rain** tag in the diary, and then **Dispute it**. The owners now deny the rain, so
   their reading is **7,200.00**. The charterers' is still **6,000.00**, with **1,200.00** between
   them.
6. Press **Statement**, and then **Download to print**. You can also copy the statement as text, or
   download its open disputes as CSV.

To mark an event by hand, click the phrase that starts it, then the phrase that ends it, and choose
a label. In a dispute, each party can have its own label, rate, start, end and comments. Under
**Clock and disputes**, you can press a dispute's price to concede it. Ctrl+Z undoes a change, and
Escape gives up a pairing.

## What is proved, and what is only tested

**"Final" means that no query is left. It doesn't mean that the diary was read rightly.** The sums
that lead from the marks to the bill are proved, but reading the diary is only tested. So check each
suggestion and the day that each line is put on, and see "What to check by hand".

These things are **proved** for every input.

- **The clock and the bill** are worked out as "The bill", "The contract's calendar" and
  "Commission" say. They come from the call's own terms and marks, in whatever order those were
  marked, and there are bills as soon as there are terms and laytime. Marking a stoppage twice
  deducts nothing more, and marking another never adds time, though Cargo work can. More time never
  costs less, and nobody pays demurrage within the allowance.
- **Each open dispute** has the three prices under "Disputes", and the shares add up to the gap
  exactly. Conceding moves that party's bill by its price, and leaves the other's alone. A dispute
  is said to change the bill exactly when it has a price. One that "makes no difference" makes none,
  whoever wins the others, while the marks and terms stay as they are. Settling keeps both readings,
  and moving one party's start or end leaves alone any that the other has.
- **A total is final** exactly when none of the things listed under "Queries" is left, and every
  query is about one of them. That takes on trust the events, restarts and unclear lines that the
  page has found. Confirming a mark or answering for a line changes no bill, and an answer is for no
  other line. When an end is moved, a dispute is withdrawn or the diary is edited, a confirmation
  lapses exactly if either party's times change.
- **An event that has been found,** other than Laytime, stays suggested until you turn down a
  suggestion on its phrase, or start a mark there. Taking another suggestion as it stands doesn't
  hide it, and Cargo work hides no event of another kind.
- **An edit to the diary** keeps every mark, with its labels, rates, dispute and comments. An end
  moves only if its phrase has gone, and only to a phrase with the same time or words. A mark with
  an end never moves onto an event that has newly lost its end, or stretches over one more phrase
  with the words of its start or end. If it matched one of the diary's events, it still matches one
  or is in doubt, and an edit that changes no phrase or event raises no doubt. A typed time stays,
  and its reading keeps its length or is in doubt. An edit adds no answer, and passes none to a line
  with other words.
- **A call from an older version** keeps every mark, with its times, labels, rates, dispute and
  comments.
- **The statement** is given both bills and the gap, called provisional unless they're final. It's
  given every open dispute with its verdict and prices, every comment, the commission on each bill
  of demurrage and no other, and each suggestion that belongs under "Not counted".
- **Deleting a call** happens only after a yes. That's proved on Stet's experimental model of a
  page.

Some rules are **checked at run time**, whenever a call is changed or opened. No two marks share an
id, only one is laytime, and the parties agree on which that is. Terms, rates and times have to be
within their limits, so a file with a term that the page would refuse doesn't open.

Everything else is **only tested**, and no proof rules out the page's stopping with an error.

- **Reading the diary** is tested on written and generated diaries. That covers its days, times,
  events and restarts, and which lines are queried. Lists of periods are compared with the same
  periods written one to a line, and events have to read the same in many spellings.
- **Following an edit** is tested on generated edits, after which a final call has to have the bill
  that its diary would have if it were pasted afresh. It isn't proved that a mark follows a
  correction or stays on the same event, or that an answer stays on its own line among like ones.
  Noticing a like event in other words, and doubting a mark that was made by hand, are only tested.
- **The calendar's weekdays** are tested to be the real ones. Generated contracts are compared with
  a count that goes through the dates a minute at a time.
- **The forms, buttons and drawing** have page tests, which read back the bills, prices, time sheets
  and chart, and compare them with figures that were worked out by hand. They cover reading a typed
  commission, working from the current diary, and keeping the other calls when one is deleted. On
  generated calls, answering every query has to end in a final total.
- **All wording and layout** is only tested, on the page and in the statement's three kinds of file.
  That includes the amounts as they're written, who is said to pay, why a dispute makes no
  difference, and which query a mark gets. So is all that the statement says of the queries, the
  terms, the clocks, the days to check and a mark's own rate.
- **Saved calls** from older versions are tested to quote the right phrases and give the same bills.
  Each number in a call's file is set to its extremes, and the file has to be refused or else work.

## What to check by hand

Each of these can give a wrong bill that's called Final, as can the limits given with the rules.

- **Check where Laytime starts and ends.** It can start on "Unable to tender NOR". It can end on
  "Bunker hose disconnected", on "Completed cargo survey", or on the second time in "1030 Completed
  loading ETD 18:00". Two calls in one paste become one laytime.
- **Check that the work was really finished.** "Completed loading hold 1" or "Completed cargo
  sampling" ends all the Cargo work, and can end Laytime too.
- **Check that each stoppage really ended.** "Rain hasn't stopped", "Gangs stopped by rain", "Crane
  still isn't repaired" and "Repairs suspended" are all read as ends. Any restart, even the next
  morning's, ends rain that had stopped the work.
- **Check whose breakdown it was.** "Ship's crane broke down, terminal informed" is suggested as the
  shore's.
- **Look for stoppages that were missed or doubled.** "Crane break down" and "strong wind" are
  neither suggested nor queried. If a stoppage is marked twice, as from a summary at the foot,
  disputing just one of its marks "makes no difference".
- **Check the dates.** A heading's weekday isn't checked, and "Tuesday 5th" is no heading. A diary
  with no year takes the nearest one, with no flag, even if that's in the future.
- **Check figures that look like times.** The page takes "at 2000 MTPH", "(0200 UTC)" and the offset
  in "06:00+08:00" for the port's time. "2300 coils loaded" can add a day.
- **Check the disputes after an edit.** If you correct the dates, or swap one shower for another, a
  mark can move with its dispute and comments to another event with the same words.
- **Check your own answers.** A double click on "Not an event" or "It's still right" can answer two
  queries. An event that's turned down stays so even if the diary later gives it an end. "It isn't
  disputed" usually keeps the charterers' reading, and records no concession.
- **Add a comment where the statement would be silent.** It doesn't mention a suggestion that was
  turned down, or the typed time of an agreed mark that it has no other reason to list.
- **Check the terms after Ctrl+Z.** In a term's field, that changes the text and not the term. Use
  the Undo button there.
- **Check which call you're deleting.** One that's opened from a file has the same name and date as
  the call that it came from.

## The bill

**The clock** runs from its start, as "The contract's calendar" gives that, to the Laytime mark's
end. If Laytime has no end, it runs provisionally to the diary's last entry. The allowance and the
hours of notice are rounded to the nearest minute.

**Every minute is counted once, at the lowest rate that applies to it.** A mark covers the minutes
between its ends, at its own rate, or else its clause's, or else its label's usual one. A minute
that nothing covers counts in full. A mark that has no end, or ends before it starts, deducts
nothing, and nor does a suggestion that hasn't been marked.

**If exceptions end when the allowance runs out,** every later minute counts in full, even in the
ship's own breakdown. The minute in which it runs out still counts at its own rate.

**The gross amount** is the time over the allowance at the daily rate of demurrage, or the time
under it at the rate of despatch. It's pro rata, to the nearest cent.

### The contract's calendar

These terms are off at first. One with several fields takes effect when it's set or added, and the
line above them says what's in force.

**Calendar time** is one weekly period, from a weekday and time up to another, and up to 50
holidays, each a whole date. It counts at the Holiday clause's rate for both parties, overlaps like
any stoppage, and ends when exceptions do. The chart shades it, and until exceptions end, the time
sheets name it and say where it's used.

**A minute is used,** for a party, if a mark that it reads as Cargo work covers it. Used calendar
time counts at the *used rate* if that's higher than Holiday's, so 0% means "even if used" and 100%
means "unless used". Stoppages still apply, including marks labelled Holiday.

**The notice takes effect** at the Laytime mark's start. With office hours, it waits for the first
minute that's within them, both ends included, and isn't calendar time.

**The clock starts** when the hours of notice have run straight on from then, or else by the noon
rule. Under that rule, a notice that takes effect by 12:00 starts it at 13:00 that day, and a later
one at 08:00 on the next day whose 08:00 isn't calendar time. Both starts can be changed. A switch
starts it sooner if work does, at the first used minute from the Laytime mark's start on. Each
party's start follows its own reading.

**The page refuses,** with a reason, a weekly period of no length or over four days, office hours
that don't close after they open, and an afternoon start before 12:00. It also refuses a holiday
that's no date, is listed already or is the 51st.

### Commission

**Commission** is the percentage of gross demurrage that the charterers keep. It's rounded to the
nearest cent, with half a cent going up, and the bill and its commission add up to the gross amount
exactly. Despatch bears none. The page gives the percentage beside each bill that bears it.

It starts at 0. You can enter from 0 to 10 with up to two decimals, as "2.5", "2,5" or "2.5%".
Anything else, even a blank, is refused with a reason.

## Disputes

Each party has its own bill, and a total can be final with disputes open. A dispute's worth can
depend on the others, so it has **three prices**. Two are how far each party's bill moves if it
concedes that mark alone. The third is its share of the gap, which is how far the bill moves as the
marks go the owners' way in order of time. The gap and the prices are differences between bills
after commission, so a price may be a cent away from the gross price less the percentage.

A dispute **changes the bill** exactly when one of its prices isn't zero. One that lacks an end, and
has no price without it, "can't be priced yet", and is never said to make no difference. If you give
one party an end and the other has none, both get it.

## Queries

A total is provisional while any of these is left.

- The terms haven't been entered, or Laytime isn't marked.
- A timed line has no date.
- A suggestion that's neither marked nor turned down has no end.
- In either bill, a mark has no end, ends before it starts, has lost a phrase or is in doubt. A
  conceded reading is queried only if it has a typed time and is in doubt.
- A mark's used time hasn't been confirmed.
- A line is unclear, and hasn't been answered.

You can give a mark a **typed time** from 1970 to 2099. If you don't say who gave it, it reads
"Entered by the clerk".

**A mark answers the suggestion on its phrase** whatever its label, even if just one party gives
that label. But Cargo work answers no suggestion of another kind, and Laytime stays suggested until
it's marked. Turning down one of two like periods that start together turns down both.

### Used time that has to be confirmed

While the used rate is above Holiday's, these marks are queried. One party's billed reading is
enough, and a mark gets only the first query that applies.

- Cargo work covers some calendar time, and then runs past a restart or ends in the same minute as
  one. The query quotes the first such restart, and asks when the work before it stopped.
- Cargo work covers a day that's calendar time from midnight to midnight.
- A Holiday mark covers a minute that's used for the same party, whether or not that's calendar
  time. The mark still applies, so for the work to count, the day belongs in the contract's calendar
  and the mark should go.

**A confirmation** answers all three for both parties. It lapses if either party's times change, and
it outlasts any change of label, of terms or of other marks.

*The limit* is that the page only knows that work stopped if a restart shows it. Work that ends in
unknown words, such as "Gangs off", runs on to the next restart or the next phrase that stops it. So
if only periods or "Completed loading" follow, it's charged through the night, with no query unless
it covers a whole day of calendar time.

### Unclear lines

A line has one query, whatever is wrong with it. That goes when the diary or the marks no longer
call for it, or when you answer **"It's right as it stands"**. You can take that answer back under
"Answered as right".

**A stoppage is passed by** if a line, from the diary's first date on, names bad weather, a
breakdown or a strike, and no stoppage accounts for it. One does if it starts or ends on that line,
or is of that kind and covers the line's time, ends included. It may be suggested, turned down or
marked by either party. Laytime, Cargo work and Waiting aren't stoppages, and the ship's and the
shore's breakdowns are one kind. A stoppage with no end covers no time, and nothing covers an
untimed line.

**A period is missed** if it's on a line that names one of those, gives no suggestion, and has no
mark on its start or its end. That's so of the first period in "Loading stopped 1000-1130, 1400-1500
due to rain", and of the second in a table's row such as "| 1000-1130 | 1400-1500 | Rain |".

*The limit* of both is that they go by words. "Too wet to work" isn't queried, while "Rain gauge
checked" and "Rain 1000-1130, meal break 1200-1300" are. They skip a word straight after "no", fine
weather, and talk such as a forecast or a protest. "Rain continuing" starts no event, but can be
queried. A remark after a list counts only for a missed period, and only if the list says that
something stopped. One stoppage answers for all that its line names, and a single time in a later
column isn't taken for a period.

**A day is lost** if a line names a day other than the running one without setting it, and a timed
line follows before the next date. An untimed line names a day if it has a date, as "Log for 5 Jan"
does, or is only a weekday, figures such as "5/1", or both. A dated remark names one too, and is
neither the next timed line nor the next date for the lines above it.

**A day is passed over** if a timed line has a date that none of its times is put on, as "1800
Completed loading on 5 Jan" does under 4 Jan. The same goes for a line that begins with another
weekday, or another day and month in figures, as "Tue 1800" and "5/1 1800" do. A line that supplies
the words for the times above it goes by those times.

*The limit* of both is that the times stay where they are until you correct the diary. "Next day",
"Day 2", "5th" and "Log for Tuesday" aren't seen, and nor is a weekday or "5/1" later in a timed
line. "5.01" is read as a time. One time on the day is enough, though the others may be wrong. A
page number such as "1/2", a date that's only cited, and "0800 10/12 trucks waiting" are queried.

**A period has a slip** if its two times are the same moment, or if its end has no date and is
carried past midnight so that it lasts over twelve hours. An end at "0000" is carried, and one at
"2400" isn't. It's still billed as it's read, so "1500-1400 Rain" takes off 23 hours. *The limit* is
that a slip which leaves a likely period, such as "2300-1000", isn't queried.

## How the diary is read

### Times and days

Dates in figures are read day first, and times are the port's own, with no clock changes. A line
that begins with a date is on that day, and is a *heading* that sets the *running day* for the lines
under it. A line that falls back more than twelve hours is put on the next day. A day that's guessed
or out of order is flagged under its line's first phrase, and doesn't hold up the total.

**Bare figures after words** are a time if their line begins with words and their clause starts or
ends an event, as in "Rain started 1400, stopped 1530". They aren't if they number or count
something, as in "Shifting to berth 1203". For anything else, write "at 1400" or "14:00".

**If only one end of a period says am or pm,** the other is within twelve hours of it, so "2:00-3:00
pm" is one hour. That doesn't reach the other times on its line.

**In "4 Jan 2030",** the figures are a time if the diary has already reached about that day. The
diary's own year, the last and the next are years, unless "hrs" follows them.

**A date after a time,** as in "Rain from 0900 to 1000 on 5 Jan", is also the date of the times
before it on its line, back to midnight. But if the running day was written before its times, the
period starts on that day, and is flagged if it lasts over 24 hours.

**A dated remark** begins with words, and dates its first time on a day other than the running one,
as "ETD 7 Jan 0600" does. Its own times go by that date, but once the diary has had a heading, it
moves no later line. *The limit* is that the page can't tell a remark from an entry such as "Resumed
loading 5 Jan 0800". A line that begins with its time, as "0600 on 7 Jan ETD" does, sets the day,
and so does a date on a later period in a list.

### Periods and lists

**A list** such as "Rain: 1015-1100, 1420-1535, 2210-2330" is read as those periods would be on
lines of their own. They may be parted by a comma, a semicolon, "and", "&" or a spaced slash, or by
spaces alone if they're written with a dash, and "from" may be repeated. One that goes back twelve
hours or less stays on the same day, and is flagged if the next day would fit too, as in "Rain
1800-0600, strike 0700-0800". A list differs from separate lines in three ways.

- After a period that crosses midnight, one with the same words is on the day that it ended, if it
  starts no earlier than that end. So "Rain 1800-0600, 0700-0800" has its second shower on the next
  morning, with no flag. That moves the rest of the list, but no later line. A period that ends at
  midnight doesn't cross it.
- A list that covers most of a day doesn't push the rest of that day into the next. After "Rain
  0830-0900, 2200-2300", a line at 0930 stays on the same day.
- A period's date reaches the rest of its list, even in a dated remark.

**A period with no words of its own** takes the nearest before it if the line begins with words, a
date aside. Otherwise it takes the nearest after it, or failing those, the nearest before. If the
words come first, a remark after the list, following a comma or in brackets, is only a note. The
next untimed line is a note too, unless the line has no words at all, or has no periods and a last
time with no words. *The limit* is that this goes by where the words stand, so in "1000-1130 Rain,
1400-1500, 1600-1700 Strike" the middle period is a strike.

**A length** comes straight after a period, equals it in hours and minutes, and begins no period of
its own, like the 01:00 in "1400 1500 01:00 Rain". It's ignored. After a comma or a semicolon, a
figure is a time as usual.

**A period with no end** may be written as "Rain from 1400", "Rain since 1400", "Rain 1400-" or
"Rain 1400 onwards", alone or in a list. An end that can't be read, as in "Rain 1400-153", counts as
none, and a bare time after a list starts such a period too. A later line such as "1500 Rain
stopped" can end it.

### What is suggested

Suggestions go by common English words, and not by what they mean, so an event in other words has to
be marked by hand. *Talk* is everything from a clause that forecasts, protests, remarks, claims or
records, and at a single time it starts and ends nothing. A day or night shift is never Shifting.

**A period isn't a stoppage** because of a word straight after "no", weather that's called fine,
fair or good, or something that's only forecast or expected. So "Loading, no breakdowns" is Cargo
work, and "Rain forecast" is nothing. A forecast is about its own clause, so "Rain, more forecast"
is Rain, and what's "as forecast" or "expected to last" has happened.

*The limit* is that "Second shift loading", "Loading, no crane breakdowns" and "Loading, weather
cloudy" are suggested as stoppages, and "Waiting for good weather" is Waiting. "Crane breakdown and
rain forecast" is neither suggested nor queried. "0900 Weather fine" is no period, so it's Rain.

**A period isn't Cargo work,** with or without an end, if it says that there was none. It does if a
clause that names the work has a word such as "not", "nil", "stopped" or "suspended", or has "no",
"non" or "without" before the work. "No stoppages" and "No. 2 hold" deny nothing.

*The limit* is that "Too wet to work" and "Loading, stopped all day" are suggested, and "Loading
hold 1, hold 2 not working" isn't. "0800 Loading not resumed" is no period, so it starts a
suggestion if no work is under way. Such a period doesn't cut into work that runs across it.

**A restart** is a phrase, other than a period, that says that cargo work commenced, started, began,
resumed, recommenced or restarted. It starts a new suggestion of Cargo work, and ends any from an
earlier time that has no end yet. A period keeps its own end. Restarts at the same time each have
their own suggestion, and those end together.

*The limit* is that one clause has to have both the verb and the work, so "Hot work commenced" is a
restart and "Operations resumed" isn't. Nor is talk, or work that's denied or still to come. If the
clause names something else too, the verb has to stand next to a word such as "loading". "Loading
commenced 0800 completed 1400" needs a comma after its first time.

**A stoppage takes only its own end.** Words that end bad weather belong to the latest spell alone,
even if that has ended already. Once another spell has begun, nothing ends an earlier one, not even
a restart. The same goes for strikes, shifting, holidays, and breakdowns of the same gear with the
same number. Stoppages that start in the same minute are equally late.

**A repair** ends a breakdown only if it names the same gear or none, and "not repaired" and "being
repaired" end nothing. It's the same gear if the first thing that either names is in the other, and
their numbers don't differ. Words such as "ship's", "main" and "in service" are passed over, and so
is what follows the fault's clause, as in "Winch failed, Master informed".

*The limit* of both is that only Rain is a spell, so after "0200-0300 Fog", "Weather cleared" can
end an earlier shower. Rain with a heavier spell listed inside it is queried for its end. "Crane
driver back on board" ends a crane's breakdown, while "Derrick repaired" and "Repairs completed by
the crew" don't. "Repairs completed" ends the latest of the ship's breakdowns that has no end.

## Editing the diary

**A mark follows a phrase** whose time or wording has been corrected. It stays behind, having lost
its phrase, if following would put it on an event that the edit has left without an end, or make it
span one more phrase about the same kind of event.

**A mark is in doubt** if it has its phrases, but the event there is now of another kind, ends
somewhere else or has no end. A typed time never moves, so a reading is also in doubt if an edit
moves its other end. The mark is billed as it stands, and queried until you say that it's still
right, move one of its ends or remove it.

**An answer that a line is right** outlasts edits to other lines, including a date that's corrected
above it. It lapses if the line is changed in more than its spaces, or is taken from one day to
another while the diary has both days before and after the edit. A line that's deleted and written
again on the same day, in one edit, has only moved. *The limit* is that of two identical lines side
by side, the page can't tell which was deleted.

## The statement

The document and the text have the open queries, the bills, the open and settled disputes, the
comments on agreed marks and the terms. The document adds both time sheets. They also have these
things, none of which holds up the total.

- **Commission** gives the gross amount, the commission and the net amount of each bill of
  demurrage. At 0%, the statement doesn't mention commission at all.
- **Not counted** has each suggestion that's neither marked nor turned down, if its clause counts
  less than 100%. It has Cargo work too while the used rate is above Holiday's, or work can start
  the clock.
- **Days to check** has each start or end, in either party's reading, that's on a flagged line.
- **A mark's own rate** is given beside its clause's if they differ, in the CSV too. An agreed mark
  is listed for this even if it has no comment.
- **The clock** gives, for each party, when the notice took effect, when the clock started and why,
  and when the allowance ran out.

## Saved calls

A call is kept with its terms, marks, comments and answers. The **Calls** menu saves it as a file,
which the other party can open under **Paste a diary**.

The page asks before a reload loses a diary or a comment that's being typed, and before a save
replaces what another tab has changed in the same field. A comment that hasn't been added goes when
its mark does, and so does an edit when another tab deletes its call.

**A call from an older version** keeps its marks, comments and bills, and any term that it lacks is
off. Its marks take their phrases' new words, and the periods that it missed are suggested. A mark
whose time no longer has a phrase is queried. *The limit* is that one which still has its phrases
isn't, even if it came from a suggestion that wouldn't be made today.

## The code

The code is in site/src. The first three folders have no vars or views.

- **reading/** turns text into phrases and suggestions. Start at reading/diary.stet, which finds a
  line's times with reading/stamps.stet and their days with reading/running_day.stet. Then
  reading/events.stet pairs the phrases, by what reading/words/ says they mean. To teach the page a
  word, add it to reading/words/vocabulary.stet.
- **rules/** turns marks into queries and bills. The proofs' description of the bill is in
  rules/entitlement.stet and rules/counting.stet, and rules/by_the_minute.tests is a slow model of
  it. Keep those apart from the code that they check.
- **export/** writes the statement, with a function for each section in export/statement.stet.
- **state/** holds what the page knows, and **layout/** and **views/** draw it.
- **testing/** has the helpers that tests share. Other tests are beside the code that they test.

Of Stet's parts, the page uses the look, data_table, panes, undo, uploads, icons, dialog, menus,
tabs, toasts, tooltips and shortcuts. It leaves extra/zoomable, which would scale the chart's labels
along with its time and take the pointer that reads the clocks. The downloaded statement has plain
tables, since it has to stand alone.
