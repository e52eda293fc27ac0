// A mark pairs the phrases that start and end an event, and says how each party reads it.
import json { Json }
import ./clock { Minute, Rate }
import ./entitlement
import ./terms { Label, Terms }

pub table Party | title: Str {
  owners        | "Owners"
  charterers    | "Charterers"
}

pub fn Party.other(self) -> Party {
  if self == :owners { :charterers } else { :owners }
}

// A mark quotes its phrases, so it outlasts any edit to the diary. A time that the clerk has typed
// in answer to a query has no phrase, and its words say where it came from.
pub data Anchor { at: Minute, words: Text, is_typed: Bool = false }

pub type Side = start | end

pub data Reading {
  label: Label,
  start: Anchor,
  end: Anchor? = none,
  // This overrides the contract's rate for the label, as when one crane of four is out.
  rate: Rate? = none,
  // An edit has changed what the diary says of this event, and the clerk hasn't looked at it since.
  is_in_doubt: Bool = false,
}

pub fn Reading.rate_under(self, terms: Terms) -> Rate { @rate else terms.clause(@label).rate }

pub fn Reading.departs_from(self, terms: Terms) -> Bool {
  @label != :laytime and @rate_under(terms) != terms.clause(@label).rate
}

// Whether the event has an end, and that's no earlier than its start.
pub fn Reading.is_whole(self) -> Bool { @end is some(end) and @start.at <= end.at }

pub fn Reading.times(self) -> (Minute, Minute?) { (@start.at, @end?.at) }

pub fn Reading.has_typed_time(self) -> Bool { @start.is_typed or @end?.is_typed == true }

// The parties may differ on when laytime runs, but not on which mark says so.
pub data Dispute { owners: Reading, charterers: Reading, settled_for: Party? = none }
  where (owners.label == :laytime) == (charterers.label == :laytime)

pub fn Dispute.stated_by(self, party: Party) -> Reading {
  if party == :owners { @owners } else { @charterers }
}

pub type Position = agreed(Reading) | disputed(Dispute)

// A comment that's by neither party is the clerk's.
pub data Comment { by: Party?, text: Text }

pub fn Comment.author(self) -> Str { @by?.title else "Clerk" }

pub data Mark {
  key id: Int,
  position: Position,
  comments: List<Comment> = [],
  // The clerk has said that this cargo work is meant to cover its calendar time, or that this
  // holiday is meant to cover cargo work.
  is_used_time_confirmed: Bool = false,
}

// Calls are saved with the name that this had when only cargo work could be confirmed.
pub Mark is Json { is_used_time_confirmed as "is_work_confirmed" }

// What a party says of the event, even if it has since given way.
pub fn Mark.stated_by(self, party: Party) -> Reading {
  match @position {
    :agreed(reading) => reading
    :disputed(dispute) => dispute.stated_by(party)
  }
}

// The reading that goes into a party's bill.
pub fn Mark.reading(self, party: Party) -> Reading {
  claim result == entitlement.billed_reading(self, party)

  @stated_by(@settled_for() else party)
}

pub fn Mark.settled_for(self) -> Party? {
  if @position is :disputed(dispute) { dispute.settled_for } else { none }
}

pub fn Mark.is_in_dispute(self) -> Bool { @position is :disputed(_) and @settled_for() is none }

pub fn Mark.is_laytime(self) -> Bool { @stated_by(:owners).label == :laytime }

// A mark goes by the name of the exception that's claimed, if only one party claims one.
pub fn Mark.label(self) -> Label {
  claimed = @stated_by(:charterers).label
  if claimed == :no_exception { @stated_by(:owners).label } else { claimed }
}

// Whether the mark goes by the name of cargo work, and neither party names another kind of event.
pub fn Mark.is_only_work(self) -> Bool {
  @label() == :work and @stated_by(:owners).label is :work | :no_exception
}

pub fn Mark.starts_at(self) -> Minute {
  min(@stated_by(:owners).start.at, @stated_by(:charterers).start.at)
}

pub fn Mark.starts_with(self, anchor: Anchor) -> Bool {
  Party.all.any(party => @stated_by(party).start == anchor)
}

// Whether the mark has a suggested event's label, start and end.
pub fn Mark.is_taken_from(self, event: Reading) -> Bool {
  @starts_with(event.start)
    and not @is_laytime()
    and @label() == event.label
    and Party.all.any(party => @stated_by(party).end == event.end)
}

fn Mark.times(self, party: Party) -> (Minute, Minute?) { @stated_by(party).times() }

pub fn Mark.confirm_used_time(edit self) {
  // Its readings stay as they were, so no bill can change.
  claim identical(self, Mark { ..old self, is_used_time_confirmed: true })

  @is_used_time_confirmed = true
}

// A confirmation lasts for just as long as both parties' times do.
pub spec fn lapses_rightly(was: Mark, now: Mark) -> Bool {
  is_unmoved = every party: Party {
    was.stated_by(party).start.at == now.stated_by(party).start.at
      and was.stated_by(party).end?.at == now.stated_by(party).end?.at
  }

  now.is_used_time_confirmed == (was.is_used_time_confirmed and is_unmoved)
}

pub fn Mark.set_position(edit self, position: Position) {
  claim lapses_rightly(old self, self)

  before = (@times(:owners), @times(:charterers))
  @position = position
  if (@times(:owners), @times(:charterers)) != before { @is_used_time_confirmed = false }
}

// Opens the usual dispute, in which the charterers claim a stoppage and the owners deny it.
pub fn Mark.dispute(edit self, terms: Terms) {
  :agreed(reading) = @position else return
  takes_time_off = reading.label != :laytime and reading.rate_under(terms) < clock.full_rate
  owners = if takes_time_off {
    Reading { ..reading, label: :no_exception, rate: none }
  } else {
    reading
  }

  @position = :disputed(Dispute { owners, charterers: reading })
}

// Settles a dispute in a party's favour, or with none, opens it again.
pub fn Mark.settle(edit self, winner: Party?) {
  // Neither party's words are lost, so the statement can still give both.
  claim every party: Party { @stated_by(party) == (old self).stated_by(party) }
  claim if winner is some(won) {
    every party: Party { @reading(party) == (old self).stated_by(won) }
  }

  if edit @position is :disputed(dispute) { dispute.settled_for = winner }
}

// Takes back a dispute that was opened by mistake, and keeps the reading that names the mark.
pub fn Mark.withdraw_dispute(edit self) {
  claim lapses_rightly(old self, self)

  kept = @stated_by(if @stated_by(:charterers).label == @label() { :charterers } else { :owners })
  @set_position(:agreed(kept))
}

// Replaces a party's reading, which for an agreed mark is also the other's.
fn Mark.restate(edit self, party: Party, reading: Reading) {
  claim @stated_by(party)
    == if (reading.label == :laytime) == (old self).is_laytime() {
      reading
    } else {
      (old self).stated_by(party)
    }

  claim if old @position is :disputed(_) {
    @stated_by(party.other()) == (old self).stated_by(party.other())
  }

  claim lapses_rightly(old self, self)

  if (reading.label == :laytime) != @is_laytime() { return }
  @set_position(match @position {
    :agreed(_) => :agreed(reading)
    :disputed(dispute) if party == :owners => :disputed(Dispute { ..dispute, owners: reading })
    :disputed(dispute) => :disputed(Dispute { ..dispute, charterers: reading })
  })
}

pub fn Mark.relabel(edit self, party: Party, label: Label) {
  @restate(party, Reading { ..@stated_by(party), label, rate: none })
}

pub fn Mark.set_rate(edit self, party: Party, rate: Rate?) {
  @restate(party, Reading { ..@stated_by(party), rate })
}

// The clerk has looked at a reading that was in doubt, and it stands.
pub fn Mark.clear_doubt(edit self, party: Party) {
  claim @stated_by(party) == Reading { ..(old self).stated_by(party), is_in_doubt: false }

  @restate(party, Reading { ..@stated_by(party), is_in_doubt: false })
}

// Moves one end of a party's reading, which settles any doubt about it. An end that neither party
// had is given to both.
pub fn Mark.move(edit self, party: Party, side: Side, anchor: Anchor) {
  spec was = Reading { ..(old self).stated_by(party), is_in_doubt: false }
  claim @stated_by(party)
    == if side == :start {
      Reading { ..was, start: anchor }
    } else {
      Reading { ..was, end: anchor }
    }

  claim @id == old @id and @comments == old @comments and @settled_for() == (old self).settled_for()
  claim lapses_rightly(old self, self)

  // One party can't move an end that the other has given.
  spec theirs = (old self).stated_by(party.other())
  claim if old @position is :disputed(_) {
    @stated_by(party.other())
      == if side == :end and theirs.end is none {
        Reading { ..theirs, end: anchor }
      } else {
        theirs
      }
  }

  @clear_doubt(party)
  if side == :start {
    return @restate(party, Reading { ..@stated_by(party), start: anchor })
  }

  for reader in Party.all {
    reading = @stated_by(reader)
    if reader == party or reading.end is none {
      @restate(reader, Reading { ..reading, end: anchor })
    }
  }
}
