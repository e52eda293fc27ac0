# Port Time

Mark work, rain and breakdowns in a ship's port diary, and see which disputed passages change the
bill for delay. It's a web page with no server, and calls are kept in the browser. It's written in
Stet, whose pages are experimental and have been tried mostly in Chromium.

    stet run --watch    # serves it at http://127.0.0.1:8080
    stet test           # needs Node 22.15 or later, and Chromium
    stet prove
    stet release        # writes the site to site/dist

## Using it

The page opens on a made-up call at Jurong Port, with five disputes and one query.

1. **Paste a diary,** and enter the contract's terms: the time allowed (*laytime*), the daily rate
   for delay (*demurrage*) and for time saved (*despatch*), and how much of each stoppage counts.
   Add its commission, weekend, holidays and rules for the notice, if it has them.
2. **Mark events.** Click the phrase that starts one, then the phrase that ends it, and choose a
   label. Or take the page's suggestions. The mark labelled Laytime says when the clock runs.
3. **Dispute a mark** to give the owners and the charterers their own label, rate, start or end,
   and add their comments.
4. **Read the result:** both bills, the clock, a time sheet for each party, and the price of each
   dispute or the reason why it makes no difference. Press a price to concede that dispute.
5. **Export the statement** as a document to print or as text, or its open disputes as CSV. The
   Calls menu saves the whole call as a file, which the other party can open under "Paste a diary".

Ctrl+Z undoes a change, and Escape gives up a pairing. The page asks before a reload loses a diary
or a comment that's being typed, and before a save replaces what another tab has changed in the same
field. A comment that hasn't been added goes when its mark does, and so does an edit when another
tab deletes its call.

## Commission

**Commission** is what the charterers keep out of the demurrage that they pay. It's under "Contract
terms", as a percentage from 0 to 10 with up to two decimals, such as "2.5", "2,5" or "2.5%".
Anything else, even a blank, is refused with a reason, and leaves the terms as they were. It starts
at 0, as it does for a call that was saved without it. Like any term, it can be undone, and is kept
with the call and in its file.

**A bill of demurrage** is the gross amount, which is the time over the allowance at the daily rate,
less the commission. That's the percentage of the gross amount, to the nearest cent, with half a
cent going up. The bill and its commission add up to the gross amount exactly. Despatch bears none.

**The gap and each dispute's three prices** are differences between such bills, wherever they're
given. So the shares still add up to the gap, and conceding moves a bill by just the price shown. A
price may be a cent away from the gross price less the percentage, and any part of it that's
despatch bears none.

**While it's above 0,** the page says beside each bill of demurrage that it's after commission, and
gives the percentage. The statement lists it among the terms. For each party whose bill is
demurrage, the document and the text give the gross amount, the commission and the net amount. At 0,
the statement doesn't mention it.

## The contract's calendar

These are under "Contract terms". They're off at first, and are kept with the call and in its file.
A term with several fields takes effect when it's set or added, and the line above them says what's
in force.

**Calendar time** is one weekly period, from a weekday and time up to another, and up to 50
holidays, each a whole date. It counts at the Holiday clause's rate for both parties, overlaps like
any stoppage, and ends when exceptions do.

**A minute is used,** for a party, if a mark that it reads as Cargo work covers it. Used calendar
time counts at the *used rate*, if that's higher than Holiday's, so 0% means "even if used" and 100%
"unless used". Stoppages still apply, including marks labelled Holiday.

The chart shades calendar time. Until exceptions end, the time sheets name the weekly period or the
holiday, and add "(used)" where it is, whatever the used rate.

**The notice takes effect** at the laytime mark's start. With office hours, it's the first minute
from then on that's within them, both ends included, and isn't calendar time.

**The clock starts** when the hours of notice have run straight on from then, or else by the noon
rule. Under that, a notice that takes effect by 12:00 starts it at 13:00 that day, and a later one
at 08:00 on the next day whose 08:00 isn't calendar time. Both starts can be changed. A switch
starts it sooner if work does, at the first used minute from the laytime mark's start on. Each
party's start follows its own reading.

**These are refused** with a reason, and leave the terms as they were: a weekly period of no length
or over four days, office hours that don't close after they open, an afternoon start before 12:00,
and a holiday that's no date, is listed already or is the 51st.

**Work isn't assumed.** While the used rate is above Holiday's, these marks are queried until the
clerk corrects or confirms them. One party's billed reading is enough, and a mark gets only the
first query that applies to it.

- Cargo work that covers some calendar time, and then ends on a restart or runs past one. The query
  quotes the first such restart, and asks when the work before it stopped. See "Restarts".
- Cargo work that covers a day that's calendar time throughout, from midnight to midnight.
- A Holiday mark that covers a minute which is used for the same party, whether or not that's
  calendar time. The mark still applies. The query says that, for the work to count at the used
  rate, the day belongs in the contract's calendar and the mark should go.

**A confirmation** answers all three for its mark, for both parties. It changes no bill, is saved,
and lapses if either party's times change, by hand or through an edit to the diary. It outlasts a
change of label, of terms or of other marks, even a holiday or work that's added inside the mark.

**A period that says there was no work,** such as "Sunday, no work", "No discharging" or "Loading
suspended", isn't suggested as Cargo work, whether or not it has an end. It says so if a clause
that names the work also has a word such as "not", "nil", "stopped" or "suspended", or has "no",
"non" or "without" before the work. "No stoppages" and "No. 2 hold" deny nothing.

*Its limit* is that it goes by those words, which are listed in reading/words/vocabulary.stet, and not by what
they mean. "Too wet to work" and "Loading, stopped all day" are still suggested, and "Loading hold
1, hold 2 not working" isn't. It's only for periods, so "0800 Loading not resumed" still starts a
suggestion if no work is under way. Nor does such a period cut into work that runs across it, or
remove a mark that's there.

## Words that only seem to name a stoppage

**A day or night shift** isn't Shifting, in a period or at a single time.

**A period isn't a stoppage** because of a word straight after "no", weather that's called fine,
fair or good, or something that's only forecast or expected. It's suggested by the rest of its
words, so "Loading, no breakdowns" is Cargo work, "Rain forecast" is nothing, and "Rain, more
forecast" is Rain. A forecast is about its own clause, and what's "as forecast" or "expected to
last" has happened.

*Its limit* is that it goes by those words, which are listed in reading/words/vocabulary.stet, and not by what
they mean. "Second shift loading", "Loading, no crane breakdowns" and "Loading, weather cloudy" are
still suggested as stoppages, and "Waiting for good weather" is Waiting. "Crane breakdown and rain
forecast" is all taken for a forecast, and is neither suggested nor queried. A single time isn't a
period, so "0900 Weather fine" is still suggested as Rain, and queried for its end.

## Restarts

**A restart** is a phrase, other than a period, that says that cargo work commenced, started, began,
resumed, recommenced or restarted. Under any terms, it starts a new suggestion of Cargo work, and
suggested work from an earlier time that has no end yet ends on it. Restarts at the same time each
have their own suggestion, and those end together.

**Work ends on a restart** if it ends in the same minute, even on another phrase. After "1400
Stopped loading hold 1" and "1400 Commenced loading hold 2" on a Sunday, the first mark is queried,
since it runs from calendar time up to a restart.

**A period keeps its own end** when a restart falls inside it. So "0800-1400 Loading" still ends at
14:00, and is queried if it runs from calendar time past the restart.

*Its limit* is that the page doesn't know when the work before a restart stopped, and only asks if
there's a restart to show that it did. Work that ends in words it doesn't know, such as "Gangs off",
runs on to the next restart, or to the next phrase that stops or completes the work. So if only
periods or "Completed loading" follow, it's charged through the night, with no query unless it
covers a whole day of calendar time.

It also goes by words, which are listed in reading/words/vocabulary.stet, and not by what they mean. One clause
has to have both the verb and the work, so "Hot work commenced" is a restart, and "Operations
resumed" isn't. Nor is work that's denied or still to come, as in "Loading not resumed" or "Ready to
start loading", or that's in a clause which forecasts, protests, remarks, claims or records. If the
clause names something else too, the verb has to stand next to a word such as "loading", as in "Day
shift resumed loading". "Loading commenced 0800 completed 1400" needs a comma after its first time.

## Times and dates

**Bare figures after words** are a time if their line begins with words and their clause starts or
ends an event, as in "Rain started 1400, stopped 1530". They aren't if they number or count
something, as in "Shifting to berth 1203" or "Commenced loading 1200 coils". For anything else,
write "at 1400" or "14:00".

**If only one end of a period says am or pm,** the other is within twelve hours of it, so "2:00-3:00
pm" is one hour. That doesn't reach the other times on its line.

**A date after a time,** as in "Rain from 0900 to 1000 on 5 Jan", is also the date of the times
before it on its line, back to midnight. But if the running day was written before its times, as a
heading is, the period starts on that day. It's then flagged if it lasts over 24 hours. A line that
begins with a date is always on that day.

**A line that cites another day** begins with words, and dates its first time on a day other than
the running one, as "ETD 7 Jan 0600" does. Its own times go by that date. But once any line has
begun with a date, as a heading does, it moves no later line. See "A day that's lost". Until then,
each dated line sets the day.

**In "4 Jan 2030",** the figures are a time if the diary has already reached about that day. The
diary's own year, the last and the next are still years, unless "hrs" follows them.

## Several periods on a line

A line such as "Rain: 1015-1100, 1420-1535, 2210-2330" gives the same suggestions and the same bill
as those periods written one to a line, except as "Days" says below. Periods may be parted by a
comma, a semicolon, "and", "&" or a spaced slash, and "from" may be repeated. Those written with a
dash may be parted by spaces alone.

**A period with no words of its own** takes the nearest before it, if the line begins with words (a
date aside). Otherwise it takes the nearest after it, or failing those, the nearest before. The next
untimed line supplies words only to a line that has none at all, and otherwise stays a note. (A line
with no periods still takes them for a last time that has none.) If the words come first, a remark
that follows the list after a comma or in brackets is a note too, as in "Rain 1000-1130, 1400-1500,
hatches closed".

**The rule's limit** is that it goes by where words stand, and not by what they mean. In "1000-1130
Rain, 1400-1500, 1600-1700 Strike", the middle period is read as a strike. In "Stopped 1000-1130 and
1400-1500 for rain", each period has words of its own, so only the second is read as rain, and the
line is queried. Correct such a line, or mark it by hand.

**Days.** A period that starts more than twelve hours before the last one did is on the next day, as
a line would be, and the lines that follow go on from there. One that goes back less far stays on
the same day, and is flagged if the next would fit too, as in "Rain 1800-0600, strike 0700-0800".
There are three differences from lines of their own:

- A period that has the same words as the one before it, where that one crosses midnight, is on the
  day that one ended, if it starts no earlier than that end. So "Rain 1800-0600, 0700-0800" has its
  second shower on the next morning, with no warning. The rest of the list goes on from there, but
  this moves no line that follows. A period that ends at midnight doesn't cross it.
- A list that covers most of a day doesn't push the rest of that day into the next. After "Rain
  0830-0900, 2200-2300", a line at 0930 stays on the same day.
- A period's date reaches the rest of its list, even if the line only cites that day.

**A length** is a figure that comes straight after a period, equals its length in hours and minutes,
and begins no period of its own, such as the 01:00 in a table's row "1400 1500 01:00 Rain". It makes
no phrase, and isn't part of the words. After a comma or a semicolon, a figure is a time as usual.

**A call that was saved when diaries were read differently** keeps its marks, comments and
bills. Its marks take their phrases' new words, and the periods that it missed are suggested. A
mark keeps its time even if the diary no longer has a phrase then, and is queried like one whose
phrase has been deleted. One that still has its phrases isn't queried, even if it came from a
suggestion that wouldn't be made today, such as Shifting for "Day shift loading".

## Events with no end

**A period with no end** may be written as "Rain from 1400", "Rain since 1400", "Rain 1400-" or
"Rain 1400 onwards", alone or anywhere in a list, where it takes its words as any period does. An
end that can't be read, as in "Rain 1400-153" or "Rain 1400 till further notice", counts as none. So
does a bare time after a list, as in "Rain 1000-1130, 1400". A later line such as "1500 Rain
stopped" ends it, and otherwise it's queried. "Crane not repaired" and "being repaired" end nothing.
A dispute that lacks an end, and has no price without it, "can't be priced yet".

**A stoppage only takes its own end.** Words that end bad weather belong to the latest spell alone,
even if that has ended already. So once another spell has begun, an earlier one that has no end is
queried, and not even a restart of the work that it stopped will end it. The same goes for strikes,
shifting and holidays, and for breakdowns of the same gear with the same number. Stoppages that
start in the same minute are equally late.

**A repair** ends a breakdown only if it names the same gear, or names nothing else, as "Repairs
completed" does. It's the same gear if the first thing that either names is in the other, and their
numbers don't differ. Words such as "ship's", "main" and "in service" are passed over, and so is
what follows the fault's clause, as in "Winch failed, Master informed".

*The limit* of both is that they go by words, and not by what they mean. Only what's suggested as
Rain is a spell, so after "0200-0300 Fog", "Weather cleared" can still end an earlier shower. "Crane
driver back on board" ends a crane's breakdown, while "Derrick repaired" and "Repairs completed by
the crew" don't. "Repairs completed" ends the latest of the ship's breakdowns that has no end. Rain
that has a heavier spell listed inside it is queried for its end.

**Cargo work answers no suggestion of another kind,** so the rain stays queried if the work is
marked from "Rain commenced". Any other label answers the event on its phrase, even if just one
party gives it, since a suggestion that has been relabelled can't be told from a mark that was made
by hand. Turning down one of two like periods that start together turns down both.

**When the diary is edited,** a mark follows a phrase whose time or wording has been corrected. It
stays behind, and is queried as having lost its phrase, if following would put it on an event that
the edit has left without an end, or make it span one more phrase about the same kind of event.

**A mark is in doubt** if it has its phrases, but an edit has changed what the diary says of it: the
event there is now of another kind, or ends somewhere else, or has no end. It's billed as it stands,
and queried until the clerk confirms it, moves one of its ends or removes it.

**A typed time** stays as it was typed. So if an edit moves the other end of that reading, for
either party, the mark is in doubt too. That's queried even in a reading that has been conceded.

## Lines that are queried

A query about a line quotes it, and holds up the total like any other. It goes when the diary or the
marks no longer call for it, or when the clerk answers "It's right as it stands". A line has one
query, whatever is wrong with it.

**That answer** is kept with the call and in its file. Undo takes it back, and so does a button
under "Answered as right". It's for that line alone, and outlasts edits to other lines, including a
date that's corrected above it. It lapses if the line is changed in more than its spaces, or if an
edit takes it from one day to another, and the diary has both days before and after that edit. A
line that's deleted and written again on the same day, in one edit, has only moved. Of two lines
that are just the same and side by side, the page can't tell which was deleted.

**A stoppage that's passed by.** From the diary's first date on, a line that names bad weather, a
breakdown or a strike is queried, unless a stoppage starts or ends on it, or one of that kind covers
its time, ends included. That may be suggested, turned down, or marked in either party's reading.
Laytime, cargo work and waiting aren't stoppages, and the ship's and the shore's breakdowns are one
kind. A stoppage with no end covers no time, and nothing covers an untimed line.

*Its limit* is that it goes by a list of words, in reading/words/vocabulary.stet, and not by what they mean.
"Too wet to work" isn't queried, and "Rain gauge checked" is. One stoppage that starts or ends on a
line answers for all that the line names, though not for its other periods. It skips a word that
comes straight after "no", weather that's called fine, fair or good, a remark after a list of
periods, and everything from a clause that forecasts, protests, remarks, claims or records. "Rain
continuing" is none of those: it starts no event, but is queried if no rain covers its time.

**A period that's missed.** A line that names bad weather, a breakdown or a strike is also queried
if it has a period that gives no suggestion and has no mark, as "Loading stopped 1000-1130,
1400-1500 due to rain" does. So is one with a second period in a table's columns, as in "|
1000-1130 | 1400-1500 | Rain |", where only the first is suggested. A mark of any label will do, if
it has the period's start or its end.

*Its limit* is that it goes by the same words, except that a remark after a list counts if the
list's own words say that something stopped. So "Rain 1000-1130, meal break 1200-1300" is queried. A
single time that follows a period in a table's columns isn't taken for another.

**A day that's lost.** An untimed line that isn't read as a heading is queried if it names a day
other than the running one, and a timed line follows before the next date that's read. It names a
day if it has a date in it, as "Log for 5 Jan" does, or is only a weekday, a day and month in
figures such as "5/1", or both. The lines under it stay on the running day until it's corrected.

A timed line that cites another day is queried in the same way. Since it sets no day and needs none,
it's neither the next timed line nor the next date for the lines above it.

*Its limit* is that "Next day", "Day 2" and "Log for Tuesday" aren't queried, and "5.01" is read as
a time. A page number such as "1/2" is queried, and so is a note that cites another day's letter.
The page can't tell a remark from an entry, so "Resumed loading 5 Jan 0800" is queried too, until
5 Jan has a heading. A line that begins with its time, as "0600 on 7 Jan ETD" does, still sets the
day, and so does a date on a later period in a list.

**A day that's passed over.** A timed line is queried if it has a date that none of its times is put
on, as "1800 Completed loading on 5 Jan" does under 4 Jan. So is one that begins with such a
weekday, or with such a day and month in figures, as "Tue 1800" and "5/1 1800" do. A line that
supplies the words for the times above it goes by those. The times stay where they are until the
line is corrected, or its day is given a heading.

*Its limit* is that a weekday or "5/1" later in the line isn't seen, and nor is "5th" or "next day".
One time on the day is enough, though the others may be wrong. A date that's only cited, as in "0630
Notice tendered under C/P dated 12/12/2026", is queried, and so is what only looks like one, as in
"0800 10/12 trucks waiting".

**A slip in a period.** A period of any kind is queried if its two times are the same moment, or if
its end has no date and is carried past midnight so that it lasts over twelve hours. It's still
billed as it's read, so "1500-1400 Rain" takes off 23 hours. An end at "0000" is carried, and one at
"2400" isn't. *Its limit* is that a slip which leaves a likely period, such as "2300-1000" for
"2300-0100", isn't queried.

## What else the statement lists

These are in the document and the text, and don't hold up the total.

- **Not counted** has each suggestion that's neither marked nor turned down, and whose clause counts
  less than 100%, with its label, times and words. While the used rate is above Holiday's, or work
  can start the clock, it has Cargo work too.
- **The clock** has, for each party, when the notice took effect, when the clock started and why,
  and when the allowance ran out.
- **Days to check** has each start or end of a mark, in either party's reading, that's on a line
  whose day is flagged as guessed or out of order. A time that the clerk typed is on no line.
- **A mark's own rate,** if it differs from its clause's, is called that, and both are given: "50%
  counts (the mark's own rate, where Cl. 19 gives 0%)". An agreed mark is listed for this even if it
  has no comment. The CSV says the same of its disputes.

## The rules, and how they're checked

**Proved,** for every input, are the rules below. What the terms and marks mean is written out apart
from the code, in site/src/rules/entitlement.stet, and a minute at a time in counting.stet.

*Reading the diary isn't proved.* Finding its days, times, events and restarts, and which lines to
query, is only tested. So "Final" means that no query is left, and not that the diary was read
rightly. Check each suggestion, and the day that each line is put on. REVIEWS.md has diaries that
still get a wrong Final bill. Nor do the proofs cover the page's buttons and drawing, or rule out
its stopping with an error.

*The clock and the bill*

- Every minute on the clock is counted once, at the lowest rate that applies to it. Marking a
  stoppage twice deducts nothing more, and marking another never adds time. Marking Cargo work can.
- If the contract says that exceptions end when the allowance runs out, every later minute counts in
  full.
- The clock is given the contract's allowance, to the nearest minute. It starts as "The contract's
  calendar" says, and stops at the laytime mark's end. Each other mark covers the minutes between
  its ends, at its own rate, or else its clause's, or else its label's usual one.
- Calendar time counts as that section says too. It counts above Holiday's rate only where that
  party's reading has Cargo work, or exceptions have ended.
- Without the calendar's terms, the clock starts when the hours of notice are up, and only marks
  slow it.
- The gross amount is the time over or under the allowance, pro rata to the nearest cent. The
  commission is the contract's percentage of gross demurrage, to the nearest cent, with half a cent
  going up. More time never costs less, and nobody pays demurrage within the allowance.
- A bill and its commission add up to the gross amount exactly. Nothing comes off despatch, or off
  any bill at 0%. Reading the percentage as it's typed is only tested.
- The bills and clocks come from the call's own terms and marks, whatever order those were marked
  in. There are bills as soon as there are terms and laytime.

*Disputes,* whose prices are all after commission

- Each open dispute is priced once. A concession's price is how far that party's bill moves when it
  gives way on that mark alone. Conceding does just that, and leaves the other party's bill alone.
- A share is how far the bill moves as that mark goes the owners' way, in order of time. The shares
  add up to the gap between the two bills exactly, and an agreed mark has none.
- A dispute is said to change the bill exactly when one of its prices isn't zero. One that "makes no
  difference" makes none, whoever wins each of the others, as long as the marks and terms stay as
  they are. That's never said of one that lacks an end. Which reason is given is only tested.
- Settling a dispute keeps both parties' readings. Moving one party's start or end leaves the
  other's alone, unless the other had no end, when it gets the same one.

*Queries*

- A total is final exactly when all of these hold, and every query is about one that doesn't:
  - The terms are entered, and laytime is marked.
  - Every timed line has a date, and every queried line has been answered.
  - Every suggestion that's left has an end. It needn't be marked.
  - In both bills, every mark has an end that's no earlier than its start. Both ends are in the
    diary or were typed by the clerk, and the mark isn't in doubt. Nor is a conceded reading that
    has a typed time.
  - No mark is waiting to be confirmed, under "Work isn't assumed". Each is asked about once. Which
    of the three queries it gets, and what that quotes, are only tested.
- While the used rate is above Holiday's, no total is final if, for either party, unconfirmed Cargo
  work runs from calendar time up to a restart that the page has found, or an unconfirmed Holiday
  mark covers used time.
- Confirming a mark changes no bill. When an end is moved, a dispute is withdrawn or the diary is
  edited, the confirmation lapses exactly if either party's times change.
- Answering that a line is right answers no other line, and changes no bill. An edit to the diary
  adds no answer, and passes none to a line with other words. Among lines with the same words, that
  it stays on its own is only tested.
- A mark that has no end, or ends before it starts, gets a query and deducts nothing.
- An event that the page has found stays suggested until the clerk turns down a suggestion on its
  phrase, or starts a mark there. Taking another suggestion as it stands doesn't hide it, and Cargo
  work hides no event of another kind. Laytime stays suggested until it's marked.

*Editing the diary*

- An edit keeps every mark, with its labels, rates, dispute and comments. A mark's start or end
  moves only if its phrase has gone, and only to a phrase with the same time or the same words.
- An edit changes no typed time. A reading that has one keeps its length, or else it's in doubt.
- A mark that has an end never moves onto an event that has newly been left without one, or
  stretches over one more phrase with the same words as its start or end. Noticing the same kind of
  event in other words is only tested.
- If a mark has an end and matched one of the diary's events, in label, start and end, then after an
  edit it matches one or is in doubt. An edit that changes no phrase or event raises no doubt.
  Doubting a mark that the clerk had paired or labelled differently is only tested.

That a mark follows a correction is only tested, and it isn't proved to stay on the same event. It
can move to another shower with the same words, with its dispute and comments, and with no query.

*A call that was saved by an older version of the page*

- It keeps every mark, with its times, labels, rates, dispute and comments. It's only tested that
  each mark quotes the right phrase, that the calendar's terms are off and commission is 0, and that
  the bills are the same.

*The statement*

- It has both bills and the gap, each called provisional unless it's final. It has every open
  dispute, with its verdict and its three prices, and every comment on any mark.
- While commission is above 0, it has the gross amount, the commission and the net amount for each
  party whose bill is demurrage, and for no other. At 0 it has no such section.
- It names every suggestion that's left, if its clause counts less than 100%. It names those of
  Cargo work while the used rate is above Holiday's, or work can start the clock.

That's proved of what goes into the statement. Its wording is only tested, including how amounts are
written and which party is said to pay. So are its layout as a document, text or CSV, and what it
says of the queries, the terms and each party's clock.

*Deleting a call*

- The page asks first, and deletes only after a yes. That's proved on Stet's experimental model of a
  page. That the other calls are kept is only tested.

**Checked at run time,** whenever a call is changed or opened: no two marks share an id, only one is
laytime, and the parties agree on which that is. Terms, rates and times are within their limits,
so a file with a term that the page would refuse doesn't open. A file's marks may have any ids.

**Only tested:**

- Reading the diary, and suggesting pairs. Generated lists of periods are compared with the same
  periods written one to a line, and with the same line when it gives their lengths. With any one of
  their periods left open, they have to raise a query. Generated events have to read the same with
  their times or dates after them, by the twelve-hour clock, and with a remark added. Showers that
  are listed as they fell, through wet midnights, have to keep their days.
- That an edited call, once it's final, has the bill that its diary would have if it were pasted
  afresh. That's tested on generated edits, with every suggestion marked.
- That the page works from the call's current diary, and keeps no draft for a mark that has gone.
  Those are tested after every event in the page tests.
- That the forms and buttons make the changes that they name. On generated calls, giving each query
  the answer that its button leads to has to end in a final total.
- All that's drawn or exported. Page tests read back the bills, prices, time sheets and chart, and
  compare them with figures that were worked out by hand. Generated calls have their prices and
  comments read back from all three kinds of file.
- Which lines are queried, on generated diaries of stoppages and of headings, and on periods from
  every hour. That an answer follows its line is tested on generated edits.
- That each line is on its day. Generated diaries have to read the same with their dated remarks as
  without. A day that's written on a timed line, in any of ten spellings, has to be used or queried.
- That a stoppage has its own end or none, on generated stoppages with missing ends, repeated ends
  and other gear's repairs. That a period is suggested as what happened, with generated asides that
  say what didn't. That a final bill has taken off every period that a line puts down to a stoppage.
- That no number in a call's file stops marking, editing or billing, with each set to its extremes.
- Which periods say that there was no work, and which phrases are restarts. Generated stays, whose
  shifts may have no end and whose holidays may be noted, have to be provisional or else billed for
  just the calendar time that was worked.
- That the calendar's weekdays are the real ones. Generated contracts are compared with a count that
  goes through the dates a minute at a time, and with the bill after commission that follows.
- That the statement gives the ends of marks that are on flagged lines, and each mark's own rate.

## What the brief left open

- A minute that no mark covers counts in full. The minute in which the allowance runs out counts at
  its own rate, and exceptions end with the next. They all end, including the ship's own breakdowns.
- A dispute's worth can depend on the others, so it has three prices: what each party would lose by
  conceding it alone, and its share of the gap when the disputes are taken in order of time.
- A total can be final with disputes open. Each party then has its own.
- Laytime that has no end runs, provisionally, to the diary's last entry.
- A suggestion counts for nothing until it's marked. Suggestions go by common English phrases, so an
  event in other words has to be marked by hand.
- Missing terms, a line with a time but no date, and a mark whose phrase has been deleted are also
  queried. A date that had to be guessed is flagged in the diary, once, under its line's first
  phrase, and in the statement if a mark starts or ends there. It doesn't hold up the total.
- Dates in figures are read day first. Times are the port's own, with no clock changes, as in
  Singapore. The allowance and the notice time are rounded to the nearest minute.

## The code

In site/src, reading/ turns text into phrases and suggestions, rules/ turns marks into bills, and
export/ writes the statement. None of those has vars or views. state/ holds what the page knows,
and layout/ and views/ draw it.

Of Stet's parts, it uses the look, data_table, panes, undo, uploads, icons, dialog, menus, tabs,
toasts, tooltips and shortcuts. It leaves extra/zoomable, which would scale the chart's labels along
with its time and take the pointer that reads the clocks. The downloaded statement has plain tables,
since it has to stand alone.
