# Reviews

## 2027-01-09, at 244968f
**No bug was found.**

### What was tried
All of it was on the built program, over HTTP. Days were passed by moving the stored dates, and large
data was seeded in SQL.
- `PATCH /hosts/:id` with odd bodies, text and ids, as the host and as a stranger. A capacity at its
  groups' units and one below. A new address the day before a pickup, and on the day.
- About 10,000 random requests over 57 fresh starts. After each, the replies were checked for prices,
  limits, units, room, consent, addresses and notices. Suggestions were started in order, and got the
  terms that they showed. One check of `GET /shortfalls` differed once, and not in two reruns. That was
  probably a group lapsing between two reads.
- 600 joins of one group, up to 200 at a time. Joins during changes of address, ten copies of one
  request at once, `kill -9` during changes of address, and cut database connections.
- Paging of orders, notices, groups and shortfalls, dates up to 9999-12-31, and README.md's example.
- 100,000 past groups, with 2,500 waiting mergers at a host who then left: no request took 2 seconds.
  5,000 groups that lapsed together were canceled within a minute.

### For the owner to decide
Each of these was seen, and is a gap that README.md or NOTES.md allows. Worst first.
1. **A departure can leave a placed purchase with no host, though there was room for all.** Hadi has two
   placed groups of 20 in area 1. Group 1 accepts areas 1 and 2, and group 2 only area 1. Indah has room
   for 30 in area 1, and Joko for 30 in area 2. Hadi leaves. Group 1 goes to Indah and group 2 gets
   nobody, though Joko could have taken group 1. A coordinator can't swap them: `find-host` gives
   `has_host` for group 1 and `no_room` for group 2. Unless more room turns up by its day, group 2 can
   only be canceled. Should groups with fewer choices pick first, or a coordinator be able to move one?
2. **A host can get around rule 9 by marking the delivery.** On the pickup day, Hadi's change of address
   gets `delivery_due`, whose sentence says to mark it as delivered first. He does, and the change then
   works. A member who hasn't collected yet sees a null address, and gets no notice of either step.
   Should the address stay visible for the day, or that sentence send him to a coordinator?
3. **A host can't correct their own address on the pickup day,** when a wrong number matters most, though
   the ticket lets them. This is the open question in NOTES.md.
4. **A repeated withdrawal can take another order.** Ani has 2 units in group 1 and 3 in group 2, and
   withdraws from group 1. A coordinator then merges them. She repeats the `DELETE` with no
   `Idempotency-Key`, gets 204, and has no order left. Should that route require a key?
5. **A lowered capacity leaves a merger waiting that can't happen.** A merger of 20 units at Hadi's waits
   for Ani, and he lowers his capacity to 10. It stays `asking`, and its groups get no suggestion, though
   Indah has room. Ani's yes makes it `outdated`, and she has to be asked again. Should it end at once?
6. **Suggestions miss a set that mixes offers.** Three groups of 7 have a minimum of 20, on days 3, 4 and
   5, and none can wait. The third is on a second offer with the same prices. Nothing is suggested, yet
   starting `[1, 2, 3]` is `done`. Left alone, all three would lapse.
7. **A very crowded product gets no suggestions.** With 10,000 short groups that each accept 50 areas, and
   no host with room, the request gets 504 after 30 seconds. With 5 areas each, it answers in 11.
