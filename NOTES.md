# Notes

## Rules that must always hold
1. The shares of a common meter total exactly 100%.
2. A pipe ends at every occupied lot, and a lot has a share of a connection exactly when that pipe,
   or one below it, ends there.
3. Every active meter has a customer who is responsible for it.
4. A protection goes wherever its occupant goes, and no disconnection notice stands on any
   connection that supplies them, however far upstream.
5. A split or a merger loses no occupant and no access note, and cuts off no neighbour.
6. A plan changes the register only when an officer approves it, and then wholly and once.
7. A developer learns nothing about occupants or customers, and sees no other developer's plans,
   apart from what they can infer from a decision or an id.
8. A disconnection stands only while the same customers hold the lots on its connection, and its
   meter hasn't changed hands.
9. A refused request changes nothing, on any connection.
10. No water is charged twice. A reading's lines total exactly its `charged` and `cents`. Whenever it
    charges anything, the litres charged at and below its meter, since its first reading, equal the
    dial's advance since then. A line that has been credited no longer counts as charged.
11. Nobody is charged for a day on which they didn't hold the lot.
12. No line is ever edited or removed. Each line of a withdrawn reading has exactly one credit, which
    cancels it exactly, and no other line has any.
13. A crew is told that a lot `has_other_supply` exactly when some pipe ends there that's neither the
    closed one nor below it, and no notice stands on that pipe or above it, whatever its kind or date.

## Other rules

### Lots and occupants
- A lot is written in capitals, digits and hyphens. Once split or merged it's retired, and its
  number is never used again.
- A new lot goes to the customer who held all the old ones. If there were several, the officer has
  to name one.
- An empty lot may have no connection. Nobody can move in until it has one.
- A new lot gets an access note once, even if several old lots had copies of it.
- A protection lasts until an officer ends it, and its occupant can't be removed before then.
- A crew is told who is protected and who needs life support, but no other ground.

### Pipe ends
- If an officer leaves `ends_here` out, it's unchanged, or true for a lot that's new to the
  connection. It can only be false if a branch supplies the lot.
- An officer who puts a lot on a branch clears it on that branch's feeder, and may set it again.
  The lot has to be on the feeder first, and can't be taken off that while a branch supplies it.
- A lot that's taken off a branch also leaves each connection above that no longer reaches it, and
  the remaining lots take over its share, as neighbours do in a plan. That's refused if it would
  leave an occupant without a pipe end (`left_without_water`), or an active meter with no lot.

### Shares and meters
- Shares have two decimal places, and may be zero. Spare hundredths go to the lots that lost most
  by rounding, and then to those listed first.
- A connection has at most one active meter. A new pipe has none until an officer fits one.
- No two active meters have one serial. Its case, and any white space around it, don't count.
- After a plan, a meter stays with its customer if they hold a lot on it. A common meter whose
  customer held none, such as an owners corporation, stays with them while it's still common.
  Otherwise it goes to the customer who holds every lot on it, or the officer has to name one.

### Dates
- For charges, a request counts from the start of its date. The first holder of a lot that an officer
  registers counts as always having held it.
- A date is `out_of_order` if it's before any of these. The same day is allowed.
  - A reading on or above a connection that the request affects.
  - The last change of shares on or above such a connection, unless the request is a sale.
  - The sale or plan that last gave a holder to a lot that it sells, replaces or adds to a connection.
- A sale or a plan also affects a connection that its lot has since left, if the lot was still on it on
  or after the request's date.
- Adding a connection is a change of its shares, and so is a change to where it ends. Setting the
  shares that it already has is checked like one, but isn't one. A new address alone isn't a sale.
- Sending a lot's present customer with `on` moves the sale that gave it to them, and changes no meter or
  notice. Nothing moves without `on`, or with the date in `held_since`. Any other date is:
  - `not_sold`, if no dated sale gave them the lot.
  - `out_of_order`, if a sale on the earlier of the two dates would be, had this one not been recorded.
- A seller who got the lot on the day that they sold it gains the days by which that sale moves on.

### Readings and charges
- A meter is in service from its first reading, which charges nothing, until it's retired. Each later
  reading covers the days from the previous one up to, but not including, its own.
- A reading is refused for the first of these that applies:
  1. `meter_retired`.
  2. `out_of_order`, if it isn't later than the meter's previous reading, or is before any reading on
     or above its connection, or the connection supplied no lot on any one of the days that it covers,
     or on the day of a first reading. Also if it would skip a day on which an active meter above was
     read, which only a withdrawal makes possible.
  3. `reading_too_low`, if the dial has gone back.
  4. `submeter_unread`, if a meter below is in service that day and has no reading for it. The one
     with the lowest id is named.
- A meter that has been read can only be retired, by an officer or a plan, on the day of its latest
  reading (`meter_needs_reading`). A plan's other refusals come first. Retiring it again does nothing.
- On each day, a meter's water is borne by the lots where its pipe, or one below, ends with no other
  meter in service on the way. If there are none, or their shares total zero, all of its lots bear it.
- A lot's holder is charged, whoever answers for the meter, and even if the lot has since been retired.
- Spare litres and cents go to the lines that lost most by rounding, and then to those listed first.
  Lots are listed in ASCII order, so 10SP1 comes before 2SP1.

### Withdrawals
- A withdrawn reading counts as never taken, in every rule above. A meter whose readings are all
  withdrawn counts as never read.
- Withdrawing a reading again does nothing, even if its meter has since been retired. Otherwise a
  withdrawal is refused for the first of these that applies:
  1. `meter_retired`.
  2. `not_latest_reading`, if the meter has a later reading that isn't withdrawn.
  3. `out_of_order`, if a reading above that isn't withdrawn covers any of the same days. A first reading
     covers none. The one with the lowest id is named.
- A meter's readings are listed as they were answered, in order of entry. A withdrawal's credits go at
  the end of each customer's charges, in the order of its lines, and even a line of nothing gets one.

### Notices
- A notice may have a date in the past, or be served on a connection that supplies nothing. Only a
  disconnection is barred by a protection.
- A notice stands until a crew reports that the water is back on, or an officer cancels it, or the first
  of these cancels it. The last three only apply to a disconnection.
  1. `connection_capped`, if a plan or a change of shares leaves its connection supplying nothing.
  2. `protected_occupant`, as soon as it would reach one. It isn't revived when the protection ends.
  3. `reaches_new_people`, if a plan would bring a new occupant or a lot's new customer under it, an
     officer adds a property to its connection, or a lot there is sold to a buyer who held none on it.
  4. `customer_left`, if a customer who held a lot on its connection no longer holds any there, or its
     meter passes to another customer. That includes fitting a meter for another customer than the
     retired one's, even if the disconnection was served between the two.

### Plans
- Any developer may submit a plan for any lot, and the officer judges whether they're entitled to.
- An approval that leaves a lot without water shows its developer that nobody lives there, and a
  rejection's reason is shown as it was written. Gaps in plans' ids show how many others there are.
- Several plans for one lot may wait together. Each is checked against the register again when it's
  approved, so only the first can be.
