# Subdividing water connections

A water authority's property register, as an HTTP service on Postgres. A developer submits a plan
to split or merge lots, and says where the pipes will end. When an officer approves it, the service
reassigns meters, shares and shutoff notices, and carries over occupants, their protections and
access notes. Field crews can ask who is affected by closing a connection. Officers read meters,
and the service divides each reading's charges among those who held the lots.

## Running it

Build it with `stet build`. It needs Postgres 14 or later, and listens on HOST and PORT, which are
127.0.0.1 and 8080 by default. `with-database` starts a development database unless DATABASE_URL
names another.

    export ADMIN_TOKEN=$(openssl rand -hex 16)
    kit/bin/with-database tmp/main &

**If your register is from before sales could be moved,** stop the old build before you start this
one. You can't go back to it. The sales and readings that it saved can be moved and withdrawn like any
other, except that it forgot a holder who sold a lot on the day that they got it. Moving such a sale
gives the days to the holder before them, or gets `not_sold` if a plan had made the lot that day.
Water that it charged twice comes off the meter's next reading. If it took a first reading from before
the connection had a lot, withdraw that and enter a later one.

**If it's also from before dates were kept,** every holder and share in it counts as always having been
so. So don't date a meter's first reading before a sale or a plan that the old build recorded, or the
wrong people pay.

**If it's also from before pipe ends were kept,** each pipe in it is taken to end at the lots that
none of its branches supplies. That's a guess:

- A feeder that ends at a lot as well as its branch loses that end, until an officer sets it again.
- A lot whose only branch had already been capped is taken to have the feeder's water, until an
  officer takes it off the feeder.

Earlier sales aren't looked at again, so check any disconnection that a buyer has already inherited,
and any common meter that's still with a seller.

## A house becomes three townhouses

    as() { token=$1 path=$2; shift 2; curl -s -w '\n' -H "Authorization: Bearer $token" "127.0.0.1:8080$path" "$@"; }
    token() { as $ADMIN_TOKEN /accounts/$1/token -X POST | cut -d'"' -f4; }
    as $ADMIN_TOKEN /accounts --json '{"name": "Olive", "role": "officer"}'
    as $ADMIN_TOKEN /accounts --json '{"name": "Dev", "role": "developer"}'
    as $ADMIN_TOKEN /accounts --json '{"name": "Cam", "role": "crew"}'
    OFFICER=$(token 1) DEVELOPER=$(token 2) CREW=$(token 3)

An officer registers the house, where Tom is on life support:

    as $OFFICER /customers --json '{"name": "Ann Lee", "phone": "07 5550 1234"}'
    as $OFFICER /properties --json '{"lot": "12RP345", "address": "5 Gum St", "customer_id": 1}'
    as $OFFICER /properties/12RP345/notes --json '{"text": "Dog in the yard"}'
    as $OFFICER '/connections?on=2026-01-01' --json '{"location": "Front fence", "shares": [{"lot": "12RP345", "percent": 100}]}'
    as $OFFICER /connections/1/meters --json '{"serial": "M1001", "customer_id": 1}'
    as $OFFICER /occupants --json '{"lot": "12RP345", "name": "Tom Lee", "phone": "0491 570 006"}'
    as $OFFICER /occupants/1/protections/life_support -X PUT

The developer submits a plan, the officer approves it, and a crew asks about the old connection:

    as $DEVELOPER /changes --json '{
      "replaces": [{"lot": "12RP345", "occupants_to": "3SP678"}],
      "lots": [
        {"lot": "1SP678", "address": "1/5 Gum St"},
        {"lot": "2SP678", "address": "2/5 Gum St"},
        {"lot": "3SP678", "address": "3/5 Gum St", "entitlement": 2}],
      "pipes": [{"connection_id": 1, "ends_at": ["1SP678", "2SP678"]}],
      "new_pipes": [{"location": "Driveway", "fed_by": 1, "ends_at": ["3SP678"]}]}'
    as $OFFICER '/changes/1/approve?on=2026-01-01' --json '{}'
    as $CREW /connections/1/impact

The meter is now a common one, shared 25%, 25% and 50%, and Tom's protection covers both
connections. His lot's share of connection 1 has `ends_here` false, since only the driveway pipe ends
there. A merger is a plan that replaces several lots. `pipes` has to list every connection
to the old lots, and a new pipe with no `fed_by` comes from the main.

A crew's answer says whether each property `has_other_supply`. A pipe doesn't count while a notice
stands on it or above it. **Notices aren't valves,** so a pipe that was shut without one still counts,
and one that's still running under a notice doesn't.

An old lot may have `notes_to`, one of the new lots, which alone gets its access notes. Without it,
they're copied to every new lot. That becomes slow at about 100,000 copies (notes times new lots),
where an approval takes 3 to 5 s. With 250,000, as for 500 units with a note each, it takes 7 s, or
30 s while others are at work, and from about 500,000 it may get 503 until the register is quiet.
With `notes_to`, 500 units with four notes each take under a second.

An approval's body overrides the usual rules, which are in NOTES.md. Each list is optional:

```json
{"lots": [{"lot": "1SP678", "customer_id": 1}],
 "occupants": [{"occupant_id": 1, "lot": "2SP678"}],
 "meters": [{"meter_id": 1, "customer_id": 1}]}
```

## Reading the meter

A request that's marked *dated* below takes `?on=YYYY-MM-DD`, which is today in Brisbane by default.
Any other query key gets 400. The register changes at once, but charges follow the date. Bob buys a
townhouse during the quarter:

    as $OFFICER /meters/1/readings --json '{"read_on": "2026-01-01", "litres": 0, "price": 4}'
    as $OFFICER /customers --json '{"name": "Bob Ng", "phone": "07 5550 9876"}'
    as $OFFICER '/properties/3SP678?on=2026-03-02' -X PUT --json '{"address": "3/5 Gum St", "customer_id": 2}'
    as $OFFICER /meters/1/readings --json '{"read_on": "2026-04-01", "litres": 90000, "price": 4}'
    as $OFFICER /customers/2/charges

`litres` is the dial, up to 10^12, and `price` is dollars a kilolitre, up to 100 with four decimals. The
reply has the litres that were `used`, those that are `charged` after the meters below have charged
theirs, their price in `cents`, and a line of `charges` for each lot and holder. Bob's is for 30 days of
a half share, which is 15,000 litres and 6,000 cents.

If a meter counts less than those below it, it charges nothing, and the shortfall comes off its next
readings. **A meter's shortfall ends when it's retired,** and doesn't pass to the one that replaces it.
Water that a low reading left out is charged to those who hold the lots during the next, so withdraw one
that was a slip.

A property shows `held_since`, the date of the sale or plan that gave it to its customer, or null. If a
sale's date is wrong, send the sale again with the true one. **Only a lot's latest sale can move,** so
check `held_since` before you sell or replace the lot. A plan's date can't move.

Record sales, plans and shares before the reading that covers them, and read meters from the bottom
up. Nothing that affects a reading can be dated before it, unless it's withdrawn. A reading can't cover
a day on which its connection supplied no lot, so give a connection its true date when you add it.
NOTES.md has the rules.

If the dial was mistyped, withdraw that reading and enter the true one:

    as $OFFICER /readings/2/withdraw -X POST
    as $OFFICER /meters/1/readings --json '{"read_on": "2026-04-01", "litres": 9000, "price": 4}'

Nothing is erased. The reading stays in its meter's list with `is_withdrawn` true, and each customer's
charges gain a credit for each of its lines, with `is_credit` true and the litres and cents negated.
Withdraw readings from the latest back, and from the top down: a submeter's reading gets `out_of_order`
while one above covers the same days. **A retired meter's readings can't be withdrawn,** so check its
last one, and those below it, before you retire it.

A reading with 6,000 lines takes about half a second, and so does withdrawing it. A page of 100
readings with 10,000 lines each is up to 100 MB, so give a large estate's list a small `limit`.

## Routes

An officer can do all that a crew can, and the administrator all that an officer can. Only a
developer can submit a plan. Lists take `limit` and `after`, and reply with `items` and `next`. A
request that would break a rule gets 409 with an `error`. A write can be retried safely under an
`Idempotency-Key` header.

| Who | Route | Body or query |
|-|-|-|
| Administrator | `POST /accounts` | `name`, `role` |
| | `POST`, `DELETE /accounts/:id/token` | |
| Anyone signed in | `GET /connections` | `?lot=` |
| Developer | `POST /changes` | a plan |
| | `POST /changes/:id/withdraw` | |
| Its developer, or an officer | `GET /changes`, `GET /changes/:id` | `?status=` |
| Crew | `GET /connections/:id/impact` | |
| | `GET /notices`, `GET /notices/:id` | `?lot=`, `?status=` |
| | `POST /notices/:id/finish` | |
| Officer | `POST /changes/:id/preview`, `POST /changes/:id/approve` (both dated) | `lots`, `occupants`, `meters` |
| | `POST /changes/:id/reject` | `reason` |
| | `GET`, `POST /customers`; `GET`, `PUT /customers/:id` | `name`, `phone` |
| | `GET /customers/:id/charges` | |
| | `GET`, `POST /properties` | `?address=`; `lot`, `address`, `customer_id` |
| | `GET`, `PUT /properties/:lot` (`PUT` is dated) | `address`, `customer_id` |
| | `GET`, `POST /properties/:lot/notes`; `DELETE /notes/:id` | `text` |
| | `GET /properties/:lot/occupants` | |
| | `POST /occupants`; `PUT`, `DELETE /occupants/:id` | `lot`, `name`, `phone` |
| | `GET /occupants/:id/protections` | |
| | `PUT`, `DELETE /occupants/:id/protections/:ground` | the ground is `life_support`, `medical`, `hardship` or `family_violence` |
| | `POST /connections` (dated) | `location`, `fed_by`, `shares` |
| | `GET`, `PUT /connections/:id/shares` (`PUT` is dated) | `shares`, each with `lot`, `percent` and optionally `ends_here` |
| | `GET`, `POST /connections/:id/meters` | `serial`, `customer_id` |
| | `PUT /meters/:id/customer` | `customer_id` |
| | `POST /meters/:id/retire` (dated) | |
| | `GET`, `POST /meters/:id/readings` | `read_on`, `litres`, `price` |
| | `POST /readings/:id/withdraw` | |
| | `POST /connections/:id/notices` | `kind` (`disconnection` or `works`), `reason`, `shutoff_on` |
| | `POST /notices/:id/cancel` | |

## What's proved, checked and tested

**Proved** of the outcome that's worked out for an approval (`work_out` in src/reassign.stet):

- The lots on a connection are exactly the neighbours that were on it, and the new lots whose pipes
  come through it. Each new pipe has the location and the feeder that its plan gives.
- A pipe ends at a new lot exactly if the plan says so, and at a neighbour exactly if it did before.
- Each connection's shares total exactly 100%, or it supplies nothing and its meter is retired.
- While a new lot is on a connection, its neighbours' shares don't move, and the new lots divide the
  rest by entitlement. Otherwise the neighbours divide it in proportion. Both are to within 0.01.
- No occupant is lost or loses their protection. Those on an old lot move to the new lot that the
  officer names, or else the plan, or else to the only one. Neighbours stay where they are.
- Each new lot, and each meter that still supplies something, goes to the customer whom the officer
  names, or else to the one that NOTES.md gives.
- No notice is lost. One is cancelled if its connection no longer supplies anything, or if it's a
  disconnection that would reach a protected occupant, or an occupant or a lot's customer whom it
  didn't reach before. A disconnection is also cancelled if a customer no longer holds a lot on its
  connection, or the meter goes to another. Every other notice stands.
- This step refuses a plan for only three reasons. One of the officer's choices is repeated or outside
  the plan. Or nothing says who gets a lot or a meter, or where an occupant goes. Or an occupant would
  have no water.

**Proved** of two decisions that follow a sale or an officer's change of shares, given who held a
connection's lots before and after:

- A disconnection is cancelled if a customer has joined or left those holders. Otherwise the change of
  holders doesn't cancel it.
- A meter stays with its customer unless their last lot on it has gone. Then it goes to the customer
  who holds every lot on it, and the officer is only asked if there's none.

**Proved** of a reading's charges (src/bearers.stet and src/charges.stet), given the dial's advance
since its first reading, what has been charged at and below it since then, and the shares, ends,
submeters and holders on each day:

- A holder's weight for a lot is its share, summed over the days on which they held it and it bore the
  water, by the rule in NOTES.md.
- `charged` brings what has been charged up to that advance, or is zero if it's there already. `cents` is
  its price to the nearest cent, with halves going up.
- Each weight above zero gets one line, and there are no other lines. The lines divide `charged` and
  `cents` by weight, each to within a litre and a cent, and total them exactly.
- Some lot bears each of the days. This step only refuses a reading if, on one of them, no lot had a share
  above zero.

**Not proved.** The proofs take the rows that were read from the database as given. They don't cover:

- What's saved, or anything about withdrawals or moving a sale.
- Adding up what has been charged at and below a meter.
- Whether a plan fits the register, or which dates are refused, or any other refusal of a reading.
- Which connections a sale or a change of shares affects, or the shares that an officer's change leaves.
- That a request finishes. A panic or a time limit can still stop one that breaks no rule.

**Checked at run time.** Every approval checks that each occupant's lot has a connection, and is
refused if one hasn't. Whichever route writes, the database (src/database.stet) refuses a commit
that would leave shares that don't total 100%, a lot with two shares of one connection, an occupant
without a pipe end, a share of a pipe that neither ends at the lot nor has a branch to it, a meter
without a customer, a lot on a branch but not on its feeder, a retired lot on a connection, or a
disconnection notice standing against a protected occupant. It also refuses a second decision about
a plan, and a change to a meter's customer while a disconnection stands on its connection. And it
refuses a reading whose lines don't total its `charged` and `cents`, a withdrawn line without exactly
one credit that cancels it, a credit for any other line, any edit or deletion of a line or a credit,
and any change to a reading but its withdrawal.

**Only tested:**

- Reading and saving. Random histories of plans, sales, meter work, moves, protections and notices
  compare the register's rows with a plain model after each step, including each new lot's access
  notes (src/main.tests). For an approval, the model applies the proved outcome. The same histories
  check the answer to a crew, and so do random networks of pipes under notices.
- In those histories too: where an officer's shares leave pipes ending, which connections a lot leaves
  with its branch, and that after every request a disconnection only stands for the same customers.
- Keeping and finding the past, and so that no water is charged twice and nobody is charged for
  another's days. A third random history has backdated requests, readings and withdrawals, and compares
  each refusal, line and credit with a model that goes day by day (src/ledger.tests). After each day, the
  litres charged, less credits, have to equal the water that passed through the meters. At its end, no
  reading's days may have changed unless it was withdrawn. Others like it move sales, have dials that
  disagree, or read a pipe that was capped on some days. The lines at and below a meter have to equal its
  dial's advance wherever it charged anything.
- That a first reading needs a lot on its day, and that each dated route refuses any other query key.
- Which withdrawals are refused, and that a withdrawn reading counts as never taken.
- The pipe ends and dates that are given to a register from before they were kept.
- Privacy (src/privacy.tests). Replies to a developer are the same, byte for byte, in two registers
  that differ in their occupants, customers and protections, or in what another developer's plan
  says. So are replies to a crew where only the private grounds differ. A developer's requests also
  work with the tables about people locked away. Timing isn't compared, and NOTES.md says what an
  officer's decision can reveal.
- Who may call each route, which plans fit the register, the order of a reading's lines, and who gets
  the spare hundredths, litres and cents.
- That an approval, a reading or a withdrawal is whole and happens once under races, crashes and retries.
- That the largest plans go through, and stay quick as a new register grows, and that large ones are
  approved while other people are at work (test/).
- That officers and crews can manage an estate of 5,000 lots on one connection, and that it can be
  read after 1,000 sales, and those readings withdrawn (test/).
- That a small split and the largest plan go through on 15,000 lots with four occupants each (test/).
