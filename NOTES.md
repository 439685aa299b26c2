# Notes

## Rules that must always hold
1. My unit price never goes up, whether groups merge, a host leaves or a neighbor withdraws.
2. I'm never sent to an area that I didn't accept, or given a date after my latest.
3. Every unit that I ordered is in exactly one group. None is lost, and none is doubled.
4. A host never has more units to receive than they have room for, over all of their groups.
5. If I joined several of a merger's groups, my orders are only added together after I've said yes.
6. A purchase only goes ahead with enough units, and a host to receive them.
7. Only I, my host and the coordinators see my order, and only I can withdraw it or answer for it.
8. If I withdraw while a merger is waiting, repeating that request doesn't cost me my other order,
   unless I've since said yes or a new merger has been started.
9. Once my pickup day has come, only a coordinator can change where I collect a placed purchase.
   Throughout that day, marking the delivery neither hides the address nor lets my host change it.
10. A merger takes no area or day away from me, except where my own orders differ.
11. If my group has its minimum, no merger changes its id, offer, date or host, or keeps it from
    being placed.
12. However many groups merge, all of them do or none does.
13. A change to my host's entry never changes my group, units, price, area or date.
14. If my host's address changes while I have something to collect there, I'm told once for each order.
15. If a withdrawal changes my date, the new one is later, and I'm told.

## Other rules
These are the ones that neither SPEC.md nor README.md gives.

Accounts
- An account has one token at a time.
- A coordinator can't act as a member in their own name. But they hand out the tokens, so they could
  take a member's new one, which signs that member out. They're trusted not to. They can also add
  coordinators, and no route lists accounts, so check the `account` table when one is dismissed.
- Coordinators admit members, so there's no limit on their requests or on how far off a pickup is.
  One member can hold every host's room until a coordinator cancels their groups, and can learn a
  host's address by joining and withdrawing.
- A group's total is public, so someone who watches it can see an order's size, but not whose it is.
  Someone who is asked about a merger can tell that another member has yet to agree, or said no, but
  not who.

Groups
- Each group is on one of its product's offers, and all of its members pay the same unit price. An
  offer never changes. Its discounts start above its minimum, each needing more units and costing less.
- A member has one order in a group. To change it, they withdraw and join again.
- A merged group's *former dates* are those that it, and every group merged into it directly or not, had
  just before each merger. Mergers from before these were recorded don't count.
- Whenever a withdrawal leaves a group short, even one that was short already, it takes the latest former
  date that all of its remaining members accept, if that's later than its own. Each gets a `new_date`
  notice. So someone who watches the date can tell whether they all accept a former one, but not who doesn't.
- Dates are in Western Indonesia Time (UTC+7), for the whole country.
- A group closes as its pickup day begins, and is canceled within minutes unless it has been placed.
  It's also canceled when its last member withdraws.
- Placing a purchase fixes its orders. It can be marked as delivered from its pickup day on.
  After that day the mark hides the host's address at once, so it has to wait for the last pickup.
- Each member's notices are numbered from 1. A number never changes, and a new notice has the highest.

Mergers
- Only open groups can merge. The target is the ready group, or else the oldest, and it keeps its id.
- A new pickup area or date isn't "worse" if it's within the limits that the member gave.
- A ready group needs a host, and keeps its offer, date and host. If those don't suit the others, the
  merger is refused, even if other terms would do. Everyone pays that offer's price for the new total.
- Short groups may still be short together, and can then merge again, but none may end up further
  from its minimum. They take whichever of their offers is allowed and nearest to going ahead, and
  then cheaper. They take the earliest date if they reach its minimum, and otherwise the latest.
- One of the short groups' hosts stays if they can, and otherwise a new one steps in. Among their
  hosts, and among equal offers, larger groups come first, and then older ones.
- A member gets a `merged` notice for each order that they had. For one in a ready group, that's only
  if its price or units change.

Waiting mergers
- A group, ready or not, waits for one merger at a time, and can be joined or left meanwhile.
- Anyone with orders in several of the groups gets one question. A yes covers one total, so a member
  whose total changes is asked again. To keep just one order, withdraw the others.
- Anyone who withdraws from the target is asked for as long as they have an order in any of the
  others, even one that they make later. A yes from before the withdrawal doesn't count. Withdrawing
  from another of the groups can complete the merger.
- One no ends the whole merger, and every order stands. Silence never counts as a yes.
- A waiting merger holds no room, as someone may never answer. So the next suggestion, or any order,
  can take that room, and the merger is then outdated after its yes.
- A waiting merger keeps its offer, host and date, and never goes above the price that it showed. If
  it can't, it's `outdated`. A host who has filled up with other orders is only noticed at the next
  answer, group change or lowered capacity.
- It's also outdated as soon as its ready group is placed (`not_open`) or falls short (`short`), or
  any of its short groups fills up (`not_short`), even the target.
- One that reaches its minimum keeps its own date, even if a withdrawal gives one of its groups a later
  one, and even if that withdrawal completes it. Members then get `new_date` and then `merged`.
- Once its own pickup day comes it's outdated (`not_open`), even if all of its groups now have later ones.

Suggestions
- They're greedy, have no group twice, and assume that each is done before the next is started.
- First come pairs of short groups that reach their minimum, then three to five short groups that do,
  then one short group joining a ready one, and last pairs that stay short. That order always holds,
  so a merger that only gets its room after its turn may be left for the next time that they're fetched.
- In pairs, and in joining a ready group, the short group with the earliest date chooses first, and
  then the oldest. Of the ready groups it takes the lowest price, and then the oldest.
- After a no, no suggestion has two of that merger's groups while that member is in both, though a
  coordinator may still ask again. Someone who is in only one group has no lasting say.

Hosts
- Volunteering means accepting any group in that area, on any date, up to the capacity. A group
  takes up room until it's delivered or canceled. To change area, leave and volunteer again.
- An address that differs in any way is a new one, even if it's a correction. Its notice's old and new
  terms are equal, and have no address.
- A repeat of a change with its `Idempotency-Key` gets the first reply, even if the host has since left.
- A new host is in the same area if possible, and then has the most room.
- On a placed purchase's pickup day, its host can't leave until it's delivered or canceled. A coordinator
  may make them leave that day, even one who is that host.
- A host may leave with no replacement. A group with no host keeps its orders, but can't be joined or
  placed until a coordinator finds it one or merges it.
- A departing host's own order stays.
- If a host marks a delivery and then leaves, its members see the address for the rest of the pickup day,
  but not even a coordinator can change it.

Sizes
- An order, a minimum and a capacity are at most 10,000 units, and a price Rp 1,000,000,000. An order
  has up to 50 areas, an offer 20 discounts, and a member 100 orders in open groups.
