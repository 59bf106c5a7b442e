# Subdividing water connections

This is a water authority's property register, which runs as an HTTP service on Postgres. It sorts out
the water connections when lots are split or merged. A developer submits a plan of the new lots, and
says where the pipes will end. When an officer approves it, the service reassigns meters, shares and
shutoff notices, and carries over occupants, their protections and access notes. Field crews can ask who
is affected by closing a connection. Officers read meters, and the service divides each reading's charges
among those who held the lots.

## Running it

You need Stet and Postgres 14 or later, and the examples use curl 7.82 or later. These commands build the
server, start it and wait until it answers:

    stet build
    export ADMIN_TOKEN=$(openssl rand -hex 16)
    kit/bin/with-database tmp/main &
    curl -s --retry 60 --retry-delay 1 --retry-connrefused 127.0.0.1:8080/healthz

The server listens on HOST and PORT, which are 127.0.0.1 and 8080 by default. `with-database` keeps a
development database in data/, unless DATABASE_URL names another. If an older build wrote your database,
read [Upgrading an older register](#upgrading-an-older-register) first.

## A house becomes three townhouses

The examples run in order, in that same shell, and start from an empty register. The administrator first
adds an officer, a developer and a member of a crew:

    as() { token=$1 route=$2; shift 2; curl -s -w '\n' -H "Authorization: Bearer $token" "127.0.0.1:8080$route" "$@"; }
    token() { as $ADMIN_TOKEN /accounts/$1/token -X POST | cut -d'"' -f4; }
    as $ADMIN_TOKEN /accounts --json '{"name": "Olive", "role": "officer"}'
    as $ADMIN_TOKEN /accounts --json '{"name": "Dev", "role": "developer"}'
    as $ADMIN_TOKEN /accounts --json '{"name": "Cam", "role": "crew"}'
    OFFICER=$(token 1) DEVELOPER=$(token 2) CREW=$(token 3)

An officer registers the house, where Tom is on life support:

    as $OFFICER /customers --json '{"name": "Ann Lee", "phone": "07 5550 1234"}'
    as $OFFICER /properties --json '{"lot": "12RP345", "address": "5 Gum St", "customer_id": 1}'
    as $OFFICER /properties/12RP345/notes --json '{"text": "Dog in the yard"}'
    as $OFFICER '/connections?on=2026-01-01' --json '{"location": "Front fence", "shares": [{"lot": "12RP345", "percent": 100}]}'
    as $OFFICER /connections/1/meters --json '{"serial": "M1001", "customer_id": 1}'
    as $OFFICER /occupants --json '{"lot": "12RP345", "name": "Tom Lee", "phone": "0491 570 006"}'
    as $OFFICER /occupants/1/protections/life_support -X PUT

The developer submits a plan:

    as $DEVELOPER /changes --json '{
      "replaces": [{"lot": "12RP345", "occupants_to": "3SP678"}],
      "lots": [
        {"lot": "1SP678", "address": "1/5 Gum St"},
        {"lot": "2SP678", "address": "2/5 Gum St"},
        {"lot": "3SP678", "address": "3/5 Gum St", "entitlement": 2}],
      "pipes": [{"connection_id": 1, "ends_at": ["1SP678", "2SP678"]}],
      "new_pipes": [{"location": "Driveway", "fed_by": 1, "ends_at": ["3SP678"]}]}'

A merger is a plan that replaces several lots. `pipes` has to list every connection to the old lots, and a
new pipe with no `fed_by` comes from the main. An old lot may have `notes_to`, which names the one new lot
that gets its access notes. Without that, they're copied to every new lot.

The officer can preview the outcome, which changes nothing. The body of a preview or an approval has three
optional lists, which override the usual choice of each lot's customer, each occupant's home and each
meter's customer. This one shows what would happen if Tom lived in the second townhouse:

    as $OFFICER '/changes/1/preview?on=2026-01-01' --json '{
      "lots": [{"lot": "1SP678", "customer_id": 1}],
      "occupants": [{"occupant_id": 1, "lot": "2SP678"}],
      "meters": [{"meter_id": 1, "customer_id": 1}]}'

The officer approves the plan as it stands, and a crew asks about the old connection:

    as $OFFICER '/changes/1/approve?on=2026-01-01' --json '{}'
    as $CREW /connections/1/impact

The meter is now a common one, shared 25%, 25% and 50%, and Tom's protection covers both connections. His
lot's share of connection 1 has `ends_here` false, since only the driveway pipe ends there. The crew's
answer lists the three properties with their contacts, and says whether each one `has_other_supply`.

## Reading the meter

A sale, a plan or a change of shares alters the register at once, but charges follow its date. A route
that's marked *dated* below takes that date as `?on=YYYY-MM-DD`. It's today in Brisbane by default, and
can't be in the future. Any other query key gets 400. Here Bob buys a townhouse during the quarter:

    as $OFFICER /meters/1/readings --json '{"read_on": "2026-01-01", "litres": 0, "price": 4}'
    as $OFFICER /customers --json '{"name": "Bob Ng", "phone": "07 5550 9876"}'
    as $OFFICER '/properties/3SP678?on=2026-03-02' -X PUT --json '{"address": "3/5 Gum St", "customer_id": 2}'
    as $OFFICER /meters/1/readings --json '{"read_on": "2026-04-01", "litres": 90000, "price": 4}'
    as $OFFICER /customers/2/charges

`litres` is the dial, and `price` is in dollars a kilolitre. The reply has the litres that were `used`, those
that are `charged` after the meters below have charged theirs, their price in `cents`, and a line of
`charges` for each lot and holder. Bob's is for 30 days of a half share, which is 15,000 litres and 6,000
cents. If a meter counts less than those below it, it charges nothing, and the shortfall comes off its next
readings.

Record sales, plans and shares before the reading that covers them, and read meters from the bottom up.
Nothing that affects a reading can be dated before it, unless it's withdrawn. A reading can't cover a day on
which its connection supplied no lot, so give a connection its true date when you add it.

A property shows `held_since`, which is the date of the sale or plan that gave it to its customer, or null.
If a sale's date is wrong, send the sale again with the true one.

If the dial was mistyped, withdraw that reading and enter the true one:

    as $OFFICER /readings/2/withdraw -X POST
    as $OFFICER /meters/1/readings --json '{"read_on": "2026-04-01", "litres": 9000, "price": 4}'

Nothing is erased. The reading stays in its meter's list with `is_withdrawn` true, and each customer's
charges gain a credit for each of its lines, with `is_credit` true and the litres and cents negated.
Withdraw readings from the latest back, and from the top down.

NOTES.md has the rules that must always hold, and the finer ones that this page leaves out.

## Routes

An officer can do all that a crew can, and the administrator all that an officer can. Only a
developer can submit a plan. Lists take `limit` and `after`, and reply with `items` and `next`. A
request that would break a rule gets 409 with an `error`. A write can be retried safely under an
`Idempotency-Key` header.

| Who | Route | Body or query |
|-|-|-|
| Administrator | `POST /accounts` | `name`, `role` |
| | `POST`, `DELETE /accounts/:id/token` | |
| Anyone signed in | `GET /connections` | `?lot=` |
| Developer | `POST /changes` | a plan |
| | `POST /changes/:id/withdraw` | |
| Its developer, or an officer | `GET /changes`, `GET /changes/:id` | `?status=` |
| Crew | `GET /connections/:id/impact` | |
| | `GET /notices`, `GET /notices/:id` | `?lot=`, `?status=` |
| | `POST /notices/:id/finish` | |
| Officer | `POST /changes/:id/preview`, `POST /changes/:id/approve` (both dated) | `lots`, `occupants`, `meters` |
| | `POST /changes/:id/reject` | `reason` |
| | `GET`, `POST /customers`; `GET`, `PUT /customers/:id` | `name`, `phone` |
| | `GET /customers/:id/charges` | |
| | `GET`, `POST /properties` | `?address=`; `lot`, `address`, `customer_id` |
| | `GET`, `PUT /properties/:lot` (`PUT` is dated) | `address`, `customer_id` |
| | `GET`, `POST /properties/:lot/notes`; `DELETE /notes/:id` | `text` |
| | `GET /properties/:lot/occupants` | |
| | `POST /occupants`; `PUT`, `DELETE /occupants/:id` | `lot`, `name`, `phone` |
| | `GET /occupants/:id/protections` | |
| | `PUT`, `DELETE /occupants/:id/protections/:ground` | the ground is `life_support`, `medical`, `hardship` or `family_violence` |
| | `POST /connections` (dated) | `location`, `fed_by`, `shares` |
| | `GET`, `PUT /connections/:id/shares` (`PUT` is dated) | `shares`, each with `lot`, `percent` and optionally `ends_here` |
| | `GET`, `POST /connections/:id/meters` | `serial`, `customer_id` |
| | `PUT /meters/:id/customer` | `customer_id` |
| | `POST /meters/:id/retire` (dated) | |
| | `GET`, `POST /meters/:id/readings` | `read_on`, `litres`, `price` |
| | `POST /readings/:id/withdraw` | |
| | `POST /connections/:id/notices` | `kind` (`disconnection` or `works`), `reason`, `shutoff_on` |
| | `POST /notices/:id/cancel` | |

## Limits

### Mistakes that can't be put right

- Only a lot's latest sale can move, so check `held_since` before you sell or replace the lot. A plan's date
  can't move.
- A retired meter's readings can't be withdrawn, so check its last one before you retire it.
- A submeter's mistyped reading stands for good once the meter above has been read for those days and
  retired. Its true readings may then be too low to accept.

### Charges that may surprise you

- A split can round a small share to zero, and that lot is then never charged. For example, thirds of 0.02
  come to 0.01, 0.01 and 0.
- A lot can be taken off a feeder from before it left its branch, and its neighbours pay for those days.
- Water that a low reading left out is charged to those who hold the lots during the next reading, so a
  buyer may pay for the seller's. If the low reading was a slip, withdraw it.
- A meter's shortfall ends when it's retired, and doesn't pass to the meter that replaces it.

### What the register can't tell you

- Valves aren't tracked. `has_other_supply` counts a pipe that was shut without a notice, and leaves out one
  that's still running under a notice.
- A disconnection that was carried out leaves the crews' lists when it's cancelled, though the water may
  still be off. Restoring it is left to the authority.
- `GET /notices?lot=` is empty for a retired or unknown lot, and an impact lists only its own connection's
  notices.
- A serial that the earliest build saved with a tab or the like around it isn't matched, so that meter can
  be fitted twice.

### Sizes and times

- A plan has up to 500 old lots, 500 new lots and 2,000 pipe ends. A developer may submit 200 a day.
- A request that sets a connection's shares may have 1.5 MiB, which holds about 15,000 lots or more.
- A dial goes up to 10^12 litres, and a price up to 100 dollars, with four decimals.
- Approving a very large plan may hold up other writes for about 15 s, though reads don't wait. An approval
  that needs longer may get 503, having changed nothing, until the register is quiet.
- Copying access notes to every new lot becomes slow at about 100,000 copies (notes times new lots), where
  an approval takes 3 to 5 s. With 250,000, as for 500 units with a note each, it takes 7 s, or 30 s while
  others are at work, and from about 500,000 it may get that 503. With `notes_to`, 500 units with four notes
  each take under a second.
- A reading with 6,000 lines takes about half a second, and so does withdrawing it.
- A page of 100 readings with 10,000 lines each is up to 100 MB, so give a large estate's list a small
  `limit`.

## Upgrading an older register

**If your register is from before sales could be moved,** stop the old build before you start this
one. You can't go back to it. The sales and readings that it saved can be moved and withdrawn like any
other, except that it forgot a holder who sold a lot on the day that they got it. Moving such a sale
gives the days to the holder before them, or gets `not_sold` if a plan had made the lot that day.
Water that it charged twice comes off the meter's next reading. If it took a first reading from before
the connection had a lot, withdraw that and enter a later one.

**If it's also from before dates were kept,** every holder and share in it counts as always having been
so. So don't date a meter's first reading before a sale or a plan that the old build recorded, or the
wrong people pay.

**If it's also from before pipe ends were kept,** each pipe in it is taken to end at the lots that
none of its branches supplies. That's a guess:

- A feeder that ends at a lot as well as its branch loses that end, until an officer sets it again.
- A lot whose only branch had already been capped is taken to have the feeder's water, until an
  officer takes it off the feeder.

Earlier sales aren't looked at again, so check any disconnection that a buyer has already inherited,
and any common meter that's still with a seller.

## What's proved, checked and tested

`stet prove --thorough` proves the claims, and `stet test --thorough --scripts` runs the tests.

### Proved

These rules are proved of the outcome that's worked out for an approval. Each name is that of a claim of
`work_out` in src/reassign.stet, and src/reassign_rules.stet spells it out.

- The lots on a connection are exactly the neighbours that were on it, and the new lots whose pipes come
  through it (`supplies_right_lots`).
- Each new pipe has the location and the feeder that its plan gives, and its lots are on every connection
  above it (`lays_planned_pipes`).
- A pipe ends at a new lot exactly if the plan says so, and at a neighbour exactly if it did before
  (`ends_pipes_as_planned`).
- Each connection's shares total exactly 100%, or it supplies nothing and its meter is retired
  (`shares_out_or_retires`).
- While a new lot is on a connection, its neighbours' shares don't move, and the new lots divide the rest by
  entitlement. Otherwise the neighbours divide it in proportion. Both are to within 0.01
  (`divides_shares_fairly`).
- No occupant is lost or loses their protection. Those on an old lot move to the new lot that the officer
  names, or else the plan, or else to the only one. Neighbours stay where they are (`rehouses_occupants`).
- Each occupant's lot is on a connection (`gives_everyone_water`). That holds because every approval checks
  it, and is refused if it's false.
- Each new lot, and each meter that still supplies something, goes to the customer whom the officer names,
  or else to the one that NOTES.md gives (`picks_right_customers`).
- No notice is lost. One is cancelled if its connection no longer supplies anything, or if it's a
  disconnection that would reach a protected occupant, or an occupant or a lot's customer whom it didn't
  reach before. A disconnection is also cancelled if a customer no longer holds a lot on its connection, or
  the meter goes to another. Every other notice stands (`cancels_right_notices`).
- A disconnection that still stands reaches nobody who is protected or new to it, and its lots and its meter
  have the same customers as before (`disconnects_nobody_new`).
- This step refuses a plan for only three reasons. One of the officer's choices is repeated or outside the
  plan. Or nothing says who gets a lot or a meter, or where an occupant goes. Or an occupant would have no
  water (`is_true_reason`).

Two decisions follow a sale or an officer's change of shares. They're proved in src/notice_rules.stet and
src/meter_rules.stet, given who held a connection's lots before and after.

- A disconnection is cancelled if a customer has joined or left those holders. Otherwise the change of
  holders doesn't cancel it.
- A meter stays with its customer unless their last lot on it has gone. Then it goes to the customer who
  holds every lot on it. Only if there's none is the request refused (`meter_needs_customer`), until an
  officer names someone.

A reading's charges are proved in src/bearers.stet and src/charges.stet. The proofs are given the dial's
advance since its first reading, what has been charged at and below it since then, and the shares, ends,
submeters and holders on each day.

- A holder's weight for a lot is its share, summed over the days on which they held it and it bore the
  water, by the rule in NOTES.md.
- `charged` brings what has been charged up to that advance, or is zero if it's there already. `cents` is
  its price to the nearest cent, with halves going up.
- Each weight above zero gets one line, and there are no other lines. The lines divide `charged` and
  `cents` by weight, each to within a litre and a cent, and total them exactly.
- Some lot bears each of the days. This step only refuses a reading if, on one of them, no lot had a share
  above zero.

The proofs take the rows that were read from the database as given, and say nothing of what's saved. They
don't cover withdrawals, moving a sale, or adding up what has been charged at and below a meter. Nor do they
cover whether a plan fits the register, which dates are refused, any other refusal of a reading, which
connections a sale or a change of shares affects, or the shares that an officer's change leaves. They don't
show that a request finishes, so a panic or a time limit can still stop one that breaks no rule.

### Checked by the database

Whichever route writes, the database (src/database.stet) refuses a commit that would leave shares that don't
total 100%, a lot with two shares of one connection, an occupant without a pipe end, a share of a pipe that
neither ends at the lot nor has a branch to it, a meter without a customer, a lot on a branch but not on its
feeder, a retired lot on a connection, or a disconnection notice standing against a protected occupant.

It also refuses a second decision about a plan, and a change to a meter's customer while a disconnection
stands on its connection. And it refuses a reading whose lines don't total its `charged` and `cents`, a
withdrawn line without exactly one credit that cancels it, a credit for any other line, any edit or deletion
of a line or a credit, and any change to a reading but its withdrawal.

### Only tested

- Reading and saving the register are tested by random histories of plans, sales, meter work, moves,
  protections and notices (src/main.tests). They compare the rows with a plain model after each step,
  including each new lot's access notes. For an approval, the model applies the proved outcome.
- Those histories also check where an officer's shares leave pipes ending, which connections a lot leaves
  with its branch, and that after every request a disconnection only stands for the same customers.
- The answer to a crew is checked in one of those histories, and on random networks of pipes under notices
  (src/impact.tests).
- That no water is charged twice, and that nobody is charged for another's days, depends on keeping and
  finding the past. A random history of backdated requests, readings and withdrawals tests that
  (src/dated_histories.tests). It compares each refusal, line and credit with a model that goes day by day.
  After each day, the litres charged, less credits, have to equal the water that passed through the meters.
  At its end, no reading's days may have changed unless it was withdrawn. Others like it move sales, have
  dials that disagree, or read a pipe that was capped on some days. The lines at and below a meter have to
  equal its dial's advance wherever it charged anything.
- Privacy is tested by comparing two registers (src/privacy.tests). Replies to a developer are the same, byte
  for byte, where the registers differ in their occupants, customers and protections, or in what another
  developer's plan says. So are replies to a crew where only the private grounds differ. A developer's
  requests also work with the tables about people locked away. Timing isn't compared, and NOTES.md says what
  an officer's decision can reveal.
- Simulated races, crashes and retries test that an approval, a reading or a withdrawal is whole and happens
  once.
- Upgrades are tested on rows such as older builds saved, including the pipe ends and dates that those are
  given (src/upgrades.tests).
- Other tests cover who may call each route, which plans fit the register, that each dated route refuses any
  other query key, and that a first reading needs a lot on its day. They also cover which withdrawals are
  refused, that a withdrawn reading counts as never taken, the order of a reading's lines, and who gets the
  spare hundredths, litres and cents.

The scripts in test/ try the built server at full size.

| Script | What it tests |
|-|-|
| largest_plan.py | The largest split, renumbering and merger go through, and outlast a restart. |
| growing_register.py | Plans stay quick as a new register grows, and officers and crews can manage 5,000 lots on one connection. |
| busy_register.py | Large plans are approved while other people are at work. |
| estate_readings.py | An estate of 5,000 lots can be read after 1,000 sales, and those readings can be withdrawn. |
| large_estate.py | A small split and the largest plan go through on 15,000 lots with four occupants each. |
