# Neighborhood group buys

Neighbors in Indonesia order together to get a supplier's price, and one of them, the *host*, receives
the delivery. A group's purchase only goes ahead if it reaches the supplier's minimum, and many small
groups stall just *short* of it. This service merges short groups, with each other or into one that's
*ready* with its minimum, and it finds new hosts for the groups of one who leaves. It does both without
raising anyone's price, or breaking the limits that they gave for where and when they can pick up.

It's an HTTP service that keeps its data in Postgres. *Members* order and host, and *coordinators* keep
the catalog, start mergers and place the purchases. Payments and messages are left to the app in front
of it, so notices and questions are fetched, and not sent.

## Trying it
You need Stet, Postgres 14 or later, curl 7.82 or later and GNU `date`. From the project's top, this
builds the program and starts it on an empty development database:

    stet build
    export ADMIN_TOKEN=$(openssl rand -hex 16)   # signs in as the first coordinator
    DATA=$(mktemp -d) kit/bin/with-database tmp/main &
    until curl -sf -o /dev/null 127.0.0.1:8080/healthz; do sleep 1; done

In the same shell, this sets up rice that needs 10 units and gets cheaper from 15. Ani volunteers to
host, and she and Budi each open a group of 8 units, so neither group can go ahead.

    api() { curl -s "127.0.0.1:8080$2" -H "Authorization: Bearer $1" ${3:+--json "$3"}; echo; }
    member() {
      id=$(api $ADMIN_TOKEN /accounts '{"name":"'$1'","role":"member"}' | tr -dc 0-9)
      api $ADMIN_TOKEN /accounts/$id/token '{}' | cut -d'"' -f4
    }
    ANI=$(member Ani); BUDI=$(member Budi); DAY=$(date -d '+7 days' +%F)

    api $ADMIN_TOKEN /areas '{"name":"Tebet"}'
    api $ADMIN_TOKEN /products '{"name":"Beras 5 kg"}'
    api $ADMIN_TOKEN /products/1/offers \
      '{"minimum":10,"base_price":70000,"discounts":[{"from_units":15,"unit_price":65000}]}'
    api $ANI /hosts '{"area_id":1,"address":"Jalan Melati 3","capacity":20}'
    for token in $ANI $BUDI; do
      api $token /groups \
        '{"offer_id":1,"pickup_on":"'$DAY'","order":{"units":8,"areas":[1],"latest_on":"'$DAY'"}}'
    done

The coordinator asks which groups could merge, and starts the merger that's suggested.

    api $ADMIN_TOKEN /products/1/suggestions
    api $ADMIN_TOKEN /mergers '{"group_ids":[1,2]}'
    api $BUDI /notices

The merger is `done` at once, since nobody is in both groups. Budi's notice shows that his order has
moved from group 2 to group 1, and that its unit price has fallen from Rp 70,000 to Rp 65,000. To stop
the service, run `kill $!`.

## Routes
Every route but `GET /healthz` needs a bearer token. Prices are whole rupiah. A list has `items` and
`next`, and takes `limit` and `after`. A refusal is a 409 with a `code`, such as `no_room`.

| Any member | |
|-|-|
| `GET /areas`, `/products`, `/products/:id/offers` | The catalog |
| `GET /groups`, `/groups/:id` | Groups' totals and terms. Filter by `product_id`, `area_id`, `host_id` or `status` (`open` by default) |
| `POST /groups` | Open a group: `{offer_id, pickup_on, order}`. The service chooses its host |
| `POST /groups/:id/order` | Join with an order: `{units, areas, latest_on}` |
| `DELETE /groups/:id/order` | Withdraw, which may give a merged group a later date |
| `GET /orders` | My orders, with their current price, date and pickup address |
| `GET /notices` | What has happened to my orders, with the old and new terms |
| `GET /questions` | Mergers that would add several of my `orders` together, or move one into a group that I left while they waited |
| `POST /mergers/:id/answer` | `{combine: true}` or `{combine: false}` |
| `POST /hosts` | Volunteer: `{area_id, address, capacity}` |

| That host, or a coordinator | |
|-|-|
| `GET /hosts` | My own entry, or for a coordinator everyone's |
| `PATCH /hosts/:id` | Change `address`, `capacity` or both. Replies with the entry |
| `POST /hosts/:id/leave` | Stop hosting. Replies with each group's new host, if any, and its shortfall |
| `GET /groups/:id/orders` | Who picks up how many units |
| `POST /groups/:id/deliver` | Mark a purchase as delivered |

| Coordinators | |
|-|-|
| `POST /accounts`, `/accounts/:id/token` | Add `{name, role}`, as `member` or `coordinator`, and replace their token, unless it's ADMIN_TOKEN |
| `POST /areas`, `/products` | `{name}` |
| `POST /products/:id/offers` | A supplier's price list: `{minimum, base_price, discounts}` |
| `GET /shortfalls` | Groups that lack units or a host. Filter by `product_id` or `host_left=true` |
| `GET /products/:id/suggestions` | Proposed mergers, with their terms and who would be asked. It has `limit`, but no pages |
| `POST /mergers` | Start one: `{group_ids}`, with two to five groups, of which one may be ready. It's `done` at once, or `asking` |
| `GET /mergers`, `/mergers/:id` | Their status, and who has yet to answer. Filter by `status` |
| `POST /mergers/:id/cancel` | Stop asking |
| `POST /groups/:id/find-host` | Look again for a group that has no host |
| `POST /groups/:id/place`, `/groups/:id/cancel` | Go ahead with a purchase, or call it off |

## Rules and limits
These are the ones that you're likeliest to meet. NOTES.md has the rules that must always hold, and
the rest.

### Orders
A member can't withdraw if that would cost the others their discount, and gets `price_would_rise`. So a
discount can lock in an order, even one that was a slip, such as 50 units in place of 5. A merger can
earn such a discount without asking anyone. After the example above, neither Ani nor Budi can withdraw.

An order shows its host's address while its group is open or placed, and after the delivery until its
pickup day ends.

### Mergers and suggestions
A merger's *target* is the group that takes in the others. Mergers and suggestions show `group_ids`, with
the target first and the rest ascending, and a question's `orders` are in that order. The `first_` and
`second_` fields describe the first two of those groups.

The search for three to five groups may miss some that a coordinator could start. It only tries groups
that are on one offer. Of those that accept an area, it only tries runs that are next to each other in
order of size. So it misses sets that mix offers, and can miss one if room is tight or one of its groups
was in a declined merger. If three to five of the groups left share an offer and reach its minimum, it
does find a set, provided that none was in a declined merger, and a host in an area that all accept has
room for twice that minimum. For any suggestion, a group that has taken in one of a declined merger's
groups, directly or not, counts as that group.

Suggestions try every pair of a product's short groups, so a crowded product is slow. With 5,000 that
can't merge and that each accept 50 areas, a request takes about 12 seconds, and one is stopped at 30.

### Changing a host's entry
A host keeps their groups through a change to their entry. If the address differs, each order that shows
it gets a `new_address` notice. From a purchase's pickup day, for as long as it shows the address, the
host's own change of it gets `delivery_due`, and a coordinator has to make it.

A capacity below the units of the host's open and placed groups gets `no_room`. A lowered one that leaves
too little room for a merger that's waiting at that host's makes it `outdated` at once, with `no_room`.

### When a host leaves
The host's groups pick new hosts in turn: first the placed purchases, then those with the earliest dates,
and then the oldest. If that leaves one with no host, they pick again from the same room: first those
with the fewest areas that all of their members accept, then the most units, and then the oldest. That
result is used only if every group that had got a host gets one, and at least one more does.

No third order is tried, so a group can still be left out when there was room for all. Say that two equal
groups accept areas 1 and 2, and areas 1 and 3, and areas 1 and 2 have room for one each. If the first is
also the older, and was in area 1, it stays there, and the second gets nobody.

A host with an overdue delivery can't leave, even at a coordinator's request, until that purchase is
marked as delivered or canceled. They're still given new groups in the meantime.

Once its pickup day has passed, a placed purchase with no host can't be given one, and has to be canceled.

### Repeating a request
A write that's repeated with the same `Idempotency-Key` is done once, unless it's a request for a new
token. A key only lasts a day, and a repeat after that is taken as a new request.

A withdrawal that's made while a merger is waiting is safe to repeat, until that member says yes or a
new merger is started. One that was made before a merger was started can't be told from a new one when
it's repeated afterward, so it withdraws any order that the merger has moved into that group. To rule
that out, send an `Idempotency-Key`.

## Deploying and upgrading
In production, set DATABASE_URL and ADMIN_TOKEN and run the program itself, which creates its tables. It
listens on HOST and PORT, which are 127.0.0.1 and 8080 by default, and answers to the names in HOSTS.
Several copies can share a database.

Stop any of these older builds before you upgrade from it, and don't go back to it afterward.
- A build with no `merger_group` table only knows of pairs, so its mergers would fail. It can't be
  started again.
- A build with no `PATCH /hosts/:id` fails in `GET /notices` on a `new_address` notice.
- A build with no `former_dates` column fails likewise on a `new_date` notice, and can't be started again.

## What is proved, and what is only tested
`stet prove --thorough` checks the proofs, and `stet test --thorough --scripts` runs the tests. The
numbers in parentheses are those of the rules in NOTES.md.

### Proved
The proofs are about the code that makes the decisions, in every call that doesn't panic. They take as
given the groups, hosts, answers and today's date that it's handed, and how it works out a group's total
and whether it's open. Loading those and saving the result aren't proved, as no proof sees what a SQL
statement reads or writes. The next two sections cover them.

Mergers, of any number of groups
- A merger raises nobody's unit price, meets everyone's areas and latest date, leaves each member with
  exactly the units they ordered, and fits its host's room (1-4).
- A member's orders are only added together if they agreed to that total (5).
- A combined order accepts exactly the areas that all of its parts did, and has the earliest latest
  date. Every other order comes through unchanged (10).
- A group that has its minimum keeps its id, offer, date and host, and can still be placed afterward (11).
  Placing it while a merger waits is only tested.
- If a member withdraws from the target while a merger waits, none of their orders moves into it unless
  they agree (8). Dropping a yes from before that withdrawal is only tested.
- A merger goes through once everyone who is asked has agreed, if its terms still meet the rules. It
  never gives a date that has already come.
- Short groups are given terms whenever one of their offers, on one of their dates, suits them all and
  a host has room. With a ready group, they are whenever its own terms suit. Choosing the target is only
  tested.
- If any two groups could merge, and haven't been declined, there's at least one suggestion. Which
  groups are suggested, in what order, and that each suggestion can be made, are only tested. So is the
  search for three to five, and following a no through later mergers.

Groups
- Joining or withdrawing raises nobody's price, and changes nobody else's order, nor the group's offer or
  host. Joining doesn't change its date. But either can complete a waiting merger, which may change those
  by the rules above (1-3).
- A withdrawal only changes a date to a later one, within everyone's limits, and then announces it for
  those who remain (2, 15). That each then gets their notice is only tested.
- It only does so if it leaves the group short, and then takes the latest former date that suits them all.
  A merger's former dates are exactly its groups' dates and their own former ones.
- A member can only join within their limits and the host's room (2, 4).
- A purchase is placed only with its minimum and a host, and delivered only with a host, from its
  day on (6). Its price is the lowest that its units have earned.

Hosts
- Replacing a host changes no order, price or date. The new host is in an area that every member
  accepts, and has room (1-4).
- A departing host's groups pick in turn, and one is left with no host only if nobody fits at its turn.
  An earlier group may have taken the only room that suited it, even if that group had another choice.
- The first order's picks are only given up for ones that leave none of its groups without a host, and
  give another group one. The two orders themselves, that each group gets its turn at the room that's
  left, and that the second order is used whenever it helps, are only tested.
- Once a placed purchase's day has come, its host is only replaced in a departure, or their address
  changed, if a coordinator asks (9). That the host's own request then changes nothing is only tested.
- Marking the delivery doesn't let the host change that address either (9). That it's still loaded and
  shown until the day ends is only tested.
- A host's capacity can't be changed to less than their undelivered groups' units (4). Ending the mergers
  that it leaves no room for is only tested.
- A new address is announced once to each of the host's groups, and no other change to their entry is
  (14). That each order then gets its notice is only tested. So is that an allowed change goes through,
  and leaves groups and orders alone (13).

Privacy (7)
- A member only joins or withdraws in their own name.
- Whether a group refuses that, and why, doesn't depend on the others' orders beyond their total.
- Listing a group's pickups, or marking its delivery, always checks first that the caller is its host or
  a coordinator. That check itself, and signing in, are only tested.

### Checked as it runs
The database refuses any commit, by the service or another program, that breaks one of these
(src/database.stet). Each order is also recorded as its member made it, which is its *pledge*.
- A group's price is what its offer gives for its units. It doesn't rise while the group has orders,
  and nor does it by a merger (1).
- A group's area and date are within each order's limits, and those are within its pledges' (2).
- A group's units are the sum of its orders, and an order's the sum of its pledges. Every pledge has
  an order, and only changes groups by a merger, once in a commit (3).
- No host is over capacity (4).
- Several orders only become one if their member said yes to that merger, for that total (5).
- A group is placed only with its minimum and a host, and its units, offer and date are then fixed (6).
- No update of a ready group merges it into another, changes its offer or date, or changes its host
  along with its units (11). The exception is a later date for one that falls short in that update.
- A merger is only recorded as done if all of its other groups have merged into its target (12).

The database doesn't know who is calling. So to it, an order that's deleted along with its pledges
was withdrawn, one that's added with a pledge was ordered, and a stored yes was given. In the service,
the statements that add or delete pledges and write answers reach only the caller's rows (7).
It doesn't check rules 8, 9 and 13 to 15, or that a merger has kept all of an order's areas (10). It checks
rule 11 one update at a time, and takes a change of host alone for a departure.

### Only tested
- **Who sees what (7)** is checked by the access test, which tries every route as other members.
  src/access.tests compares what neighbors are sent in two worlds, which differ in who ordered, in an
  order's units and limits, or in a yes.
- **Loading, saving and replies,** including a host's room, lapsing, questions and notices, are checked
  by src/promises.tests, which takes generated steps through the API. It checks rules 1 to 6 and 8 to 15
  after each, and that a request works just when a plain model allows it. A search on 128 seeds looks
  for requests that break a database rule or get a 500.
- **The choice of terms and of suggestions** is compared with a search of every offer, date and host.
  What the search for three to five has to find is compared with a search of every such set.
- **Races, retries and crashes** are tried in part. The simulations of a merger and of a new address try
  only some of their faults, unless they're given longer with `--for`. A change to a host's entry is
  raced with a join, a merger and other changes, and two withdrawals from a merged group with each
  other. Notices are read while several changes are being saved. test/deadlocks.py sends pairs of
  requests that change the same groups at once, and test/race.py races two copies of the server.
- **Size** is tried by the scripts in test/ whose names begin with `largest_`. They run mergers of
  10,000 members in two groups and in five, suggestions among 5,000 groups and a host who leaves 10,000,
  with 4,900 others to choose from. Each request takes up to about 7 seconds when optimized. A new
  address or a new date for 10,000 orders takes under a second, and so does a capacity that ends 5,000
  mergers.
