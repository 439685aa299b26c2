# Reviews

## 2027-01-09, at 244968f
**No bug was found.**

### What was tried
All of it was on the built program, over HTTP. Days were passed by moving the stored dates, and large
data was seeded in SQL.
- `PATCH /hosts/:id` with odd bodies, text and ids, as the host and as a stranger. A capacity at its
  groups' units and one below. A new address the day before a pickup, and on the day.
- About 10,000 random requests over 57 fresh starts. After each, the replies were checked for prices,
  limits, units, room, consent, addresses and notices. Suggestions were started in order, and got the
  terms that they showed. One check of `GET /shortfalls` differed once, and not in two reruns. That was
  probably a group lapsing between two reads.
- 600 joins of one group, up to 200 at a time. Joins during changes of address, ten copies of one
  request at once, `kill -9` during changes of address, and cut database connections.
- Paging of orders, notices, groups and shortfalls, dates up to 9999-12-31, and README.md's example.
- 100,000 past groups, with 2,500 waiting mergers at a host who then left: no request took 2 seconds.
  5,000 groups that lapsed together were canceled within a minute.

### For the owner to decide
Each of these was seen, and is a gap that README.md or NOTES.md allows. Worst first.
1. **A departure can leave a placed purchase with no host, though there was room for all.** Hadi has two
   placed groups of 20 in area 1. Group 1 accepts areas 1 and 2, and group 2 only area 1. Indah has room
   for 30 in area 1, and Joko for 30 in area 2. Hadi leaves. Group 1 goes to Indah and group 2 gets
   nobody, though Joko could have taken group 1. A coordinator can't swap them: `find-host` gives
   `has_host` for group 1 and `no_room` for group 2. Unless more room turns up by its day, group 2 can
   only be canceled. Should groups with fewer choices pick first, or a coordinator be able to move one?
2. **A host can get around rule 9 by marking the delivery.** On the pickup day, Hadi's change of address
   gets `delivery_due`, whose sentence says to mark it as delivered first. He does, and the change then
   works. A member who hasn't collected yet sees a null address, and gets no notice of either step.
   Should the address stay visible for the day, or that sentence send him to a coordinator?
3. **A host can't correct their own address on the pickup day,** when a wrong number matters most, though
   the ticket lets them. This is the open question in NOTES.md.
4. **A repeated withdrawal can take another order.** Ani has 2 units in group 1 and 3 in group 2, and
   withdraws from group 1. A coordinator then merges them. She repeats the `DELETE` with no
   `Idempotency-Key`, gets 204, and has no order left. Should that route require a key?
5. **A lowered capacity leaves a merger waiting that can't happen.** A merger of 20 units at Hadi's waits
   for Ani, and he lowers his capacity to 10. It stays `asking`, and its groups get no suggestion, though
   Indah has room. Ani's yes makes it `outdated`, and she has to be asked again. Should it end at once?
6. **Suggestions miss a set that mixes offers.** Three groups of 7 have a minimum of 20, on days 3, 4 and
   5, and none can wait. The third is on a second offer with the same prices. Nothing is suggested, yet
   starting `[1, 2, 3]` is `done`. Left alone, all three would lapse.
7. **A very crowded product gets no suggestions.** With 10,000 short groups that each accept 50 areas, and
   no host with room, the request gets 504 after 30 seconds. With 5 areas each, it answers in 11.

## 2027-01-09, a second review, at 28b68ff
**No bug was found.**

### What was tried
It was on the built program, over HTTP, where the review above hadn't looked. Large data was seeded in
SQL. Apart from the first trial, days were passed by moving the stored dates.
- A real midnight in Jakarta, with nine kinds of request sent from 5 seconds before it to 5 after. Each
  got the right day's answer, and the unplaced groups were all canceled within 23 seconds.
- Upgrades from five earlier builds, directly and through each in turn, with random requests before and
  after. Groups, orders, notices and waiting mergers read the same afterward. So they did after a dump and
  a restore, and the database still refused a broken rule.
- Four copies starting on an empty database, a server in another time zone, and a group that lapsed while
  the database was unreachable for 100 seconds. It was canceled 22 seconds after that ended.
- On two copies: 300 members saying yes, up to 200 at a time, a no against the last yeses, a departure
  during 4,000 joins, and about 7,000 random requests from 12 callers. None got a 5xx, and no merger stuck.
- Odd names, dates, numbers, filters and cursors. Every coordinator's route as a member and with a replaced
  token, a group's orders as its former host, and one `Idempotency-Key` from two members.
- A merger that asks 4,000 members, with stale table statistics and 60,000 past groups: 3 seconds.
  Suggestions among 3,000 short and 3,000 ready groups on 30 offers: under a second. With little room, 100
  suggested pairs were started in order, and all got the terms that they showed.

### For the owner to decide
Each of these was seen, and none is in the list above. Worst first.
1. **A merger can cost a member their time to fill, and so their purchase.** With a minimum of 20, Ani has
   12 units for tomorrow, and Budi has 8 for day 20. Their suggested merger takes tomorrow, and Budi isn't
   asked. Ani withdraws, which leaves him short with one day instead of 20. He gets no notice of that, and
   his order lapses at midnight. Should a group that falls short again get the later date back?
2. **A discount can lock in an order, even one that's a slip.** The discount starts at 15 units. Ani has 2,
   and Budi joins with 50 when he meant 5. His withdrawal at once gets `price_would_rise`, and a coordinator
   can only cancel the whole group. A merger does this unasked: after README.md's example, neither member can
   withdraw, though both could before. Should an order be changeable, or have a short time to be undone?
3. **A host with an overdue delivery can't be removed, and is still given new groups.** Hadi's placed purchase
   was due yesterday, and he hasn't marked it. Even a coordinator gets `delivery_due` for his departure, and
   the next group to open goes to him, since he has the most room. To replace a host who has gone silent, they
   must cancel that purchase or call it delivered. Should such a host be passed over?
4. **A placed purchase with no host can't be rescued once its day has passed.** Its host leaves, and Indah
   volunteers with room. The day after the pickup date, `find-host` gets `not_open` and `deliver` gets
   `no_host`, though its member would wait a week more. It can only be canceled, and until then shows as
   `placed` with no address. Should a coordinator be able to move the date within everyone's limits?
5. **A no is forgotten once one of its groups merges.** Ani is in groups 2 and 3, and says no to their merger.
   The next suggestion is [1, 2], and after that it's [1, 3], which asks her about the same two orders.
6. **An `Idempotency-Key` only lasts a day,** which README.md doesn't say. With the stored key made 25 hours
   old, a repeated `POST /groups` opened a second group, with a second order. That's the server library's rule.
