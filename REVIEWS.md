# Reviews

## 2027-01-08, at e858586 (a second look at the same code)

One small bug, which only an upgraded register can have. I found no lost data, and no charge that
breaks the formulas. I didn't repeat the review below, whose findings are still open. Dates are in
2026, and the price is 4.

### What I tried
All of it was on the built server, with Postgres.
- Upgrading registers from the builds at 9b23520, f999978 and 99b1f96, with waiting plans, notices,
  readings and saved `Idempotency-Key` replies, and then splitting, selling, reading and withdrawing.
  Each old build refused to start afterwards.
- A register of 100,000 houses (loaded by SQL) and a 5,000-lot estate, which upgraded in 2.3 s. Then
  16 callers at once sold, split and read 1,000 houses, and withdrew and retook those readings. No
  request failed, the slowest took 3.4 s, and the charges added up.
- 300 races of an approval with a sale, a change of shares, a reading, a note and a move. In a third,
  the database's connections were cut, and each 503 was retried under its key. Every line matched a
  day-by-day sum, and no note or occupant was lost or doubled.
- Copying notes, which took 24 s for a million copies. With 2.5 million on one feeder, a crew's answer
  took 4 s and 33 MB.
- A 500-lot plan with 1,000 submeters, on 5,000 occupied lots with two supplies (3.7 s). Changing shares
  under three levels of 15,000 lots (0.9 s for one lot, and 7 s for 7,000).
- Lots named `NULL`, `-` and `007`, odd numbers, dates and searches, unknown fields, keys reused by
  other callers, revoked tokens, and 260 plans raced against the limit of 200.

### Bug: after an upgrade, one meter can be fitted on two connections
- **Input.** On the build at 9b23520, which didn't yet trim serials, fit a meter on connection 1 with
  the serial `"M1001\t"`, as pasted from a spreadsheet. Start today's build on that database, and send
  the same body to `POST /connections/2/meters`.
- **Right answer.** 409 `meter_exists`. NOTES.md says that no two active meters have one serial, and that
  white space around it doesn't count. README.md's warnings about old registers don't mention serials.
- **What it did.** 201. Both meters are active, as `"M1001\t"` and `"M1001"`.

### For the owner to decide
None of these breaks a formula or a rule's detail in NOTES.md, but each can hurt someone with no warning.

1. **Sending a sale again with the right date gets 204, and the date is dropped.** Ann's house reads 0 on
   1 January. Sell it to Bob with `?on=2026-02-03`, a slip for 2 March, and then send the same request with
   `?on=2026-03-02`. Of 90,000 litres read on 1 April, Bob is charged 57,000 in place of 30,000. If the first
   request left `on` out, or misspelt it as `?date=` or `?On=`, which are ignored, Ann pays for all
   90,000. No route shows a sale's date, so the officer can't check it before the bill. Should a date that
   isn't used be refused?
2. **A split can give a home a share of zero, so it's never charged.** An estate has 5,000 lots with 0.02
   each. Split one into three townhouses of equal entitlement, and they get 0.01, 0.01 and 0. In a quarter
   where other lots pay $180, the first two pay $90 and the third has no line. Splitting a lot with 1% into
   150 units leaves 50 with nothing. Should such an approval be refused, or shares be finer?
3. **A common meter that's read too low gets water charged twice.** A and B share it, B has a submeter, and
   both read 0 on 1 January. On 1 April the submeter reads 30,000, and the common meter's 90,000 is typed as
   9,000, which is accepted and charges nothing. On 1 July they read 60,000 and 180,000. A is charged
   141,000 litres in place of 120,000, so 201,000 are charged where 180,000 passed, though rule 10 says that no
   water is charged twice. Should a reading below its submeters' total be refused, or the shortfall be
   carried forward?
4. **A crew is told `has_other_supply` even if that supply is shut off.** A lot has two pipes from the main
   and an occupant on life support, and a works notice has stood on the second pipe since yesterday. The first
   pipe's impact has `has_other_supply` true and no notices. Closing it would leave them dry.
5. **A disconnection that was carried out drops off the crews' lists when its occupant is protected.** Serve
   one for 1 December, and in January record life support. It's cancelled, as NOTES.md says, but the officer
   gets a bare 204. It's no longer in the impact or in `?status=standing`, and a crew's `finish` gets 409.
   So nothing says that the water may still be off.
6. **`GET /notices?lot=` finds nothing for a lot that has been split,** or for a mistyped one. It replies 200
   with an empty list, while a notice still stands on that land under its new number.

README.md's warnings about old registers are true, and nothing enforces them. A first reading dated before
an old build's sale charged the buyer for all of the seller's water, and a home whose only branch had been
capped was taken to have the feeder's.

## 2027-01-08, at 195afda (after withdrawals)

One bug, which takes a very large estate. I found no lost data, and no charge or credit that breaks
the tickets' formulas. Dates below are in 2026, and the price is 4.

### What I tried
All of it was on the built server, with Postgres.
- Withdrawals of first, latest and submeters' readings, by each role, twice, and under a repeated
  `Idempotency-Key`. Dates from year 0 to tomorrow, the largest dial and price, NUL in text, odd
  serials, and bad ids and cursors.
- 60 races of two withdrawals with a reading above, a new reading and a sale, some with a retirement
  too. 40 races of two approvals with a protection, a disconnection and a new occupant. Every rule held.
- Killing a second copy of the server during withdrawals of 5,000 lines. Each was whole or not done,
  and a retry left one credit a line.
- An estate of 5,000 lots with 1,000 sales and 1,500 submeters. Reading or withdrawing took under 0.4 s
  before the submeters were fitted, and up to 2.4 s with them while others were writing. A page of 100
  readings of 10,000 lines took 1.3 s. Plans and crews' questions on estates of up to 15,000 lots.
- Not tried: upgrading an older build's database, and the slow copying of notes that README.md gives.

### Bug: a two-lot split on a very large occupied estate gets 500, and can't be approved
- **Input.** Register 15,000 lots (`1SP100` to `500SP129`) for one customer, on one metered connection.
  Give 10,000 of them 0.01 and the rest 0, and give each lot three occupants. Submit this plan, and
  preview or approve it with `{}`:

      {"replaces": [{"lot": "100SP100", "occupants_to": "1SP904"}],
       "lots": [{"lot": "1SP904", "address": "a"}, {"lot": "2SP904", "address": "a"}],
       "pipes": [{"connection_id": 1, "ends_at": ["1SP904", "2SP904"]}]}
- **Right answer.** 200, with the lot split. The plan breaks no rule, NOTES.md allows for about 15,000
  lots on a connection, and nothing limits occupants. The officer can't ask for less.
- **What it did.** 500 after 2.2 s, on an idle server: "this needs more CPU time than a request's limit
  of 2000 ms". That was 9 of 10 previews and 10 of 10 approvals, and the plan stayed `submitted`. An
  earlier plan of the same size got through on its second try. With four occupants a lot, all 20
  requests failed.
- **Where it starts** depends on the machine. Here 15,000 lots with two occupants each, or 12,000 with
  three, failed some of the time. 5,000 with four each took 0.7 s.

### For the owner to decide
The program does each of these as NOTES.md or a ticket says, but each can leave someone with a wrong bill.

1. **A submeter's mistyped reading stands for good once the meter above is retired.** Lots A and B share
   a common meter, B has a submeter, and both read 0 on 1 January. On 1 April the submeter's 30,000 is
   typed as 300,000, the common meter reads 90,000, and the common meter is retired. Withdrawing B's
   reading gets 409 `out_of_order`, and the common one `meter_retired`. B is left with $1,200 in place of
   $120, and A with $0 in place of $240. B's true 60,000 in July gets `reading_too_low`, and without it a
   new common meter gets `submeter_unread`. The ticket lists no such refusal for an active meter. It's
   the first open question in NOTES.md. Should a retired meter's last reading be open to withdrawal?
2. **A buyer pays for the seller's water if the connection was added after the meter's first reading.**
   That can happen by leaving `on` out. Add Ann's connection on 31 March, read 0 on 1 January, sell to
   Bob on 2 March, and read 90,000 on 1 April. Bob is charged all 90,000 litres and Ann nothing, with no
   warning, though he held the lot for 30 of the 90 days. The formula gives that, since only one day has
   a share, but rule 11 says that nobody is charged for a day on which they didn't hold the lot. Should a
   reading be refused if its connection had no lot on some of its days, and not only on all of them?
3. **A sale that's dated too late can't be corrected.** Record a sale of 2 March as 2 November. Selling
   it back on 2 November succeeds, but any sale on 2 March still gets `out_of_order`, so the seller bears
   eight months of the buyer's water. Leaving `on` out does the same. Withdrawing readings doesn't help.
4. **A lot can leave a feeder from before it left the branch,** as NOTES.md says under "Dates". A and B
   have 50 each from 1 January. Take B off its unmetered branch on 2 March, and then off the feeder from
   31 January. Of 90,000 litres read on 1 April, A is charged 75,000, which includes all the water for the
   30 days on which B's branch still drew from that meter.

The second open question in NOTES.md works as it says: the submeter's next reading has to be for the day
on which the meter above was first read, and is then charged rightly.
