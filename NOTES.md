# Notes

## Open questions
- **Should a no from someone who has left the older group stop that pair from being suggested?** It
  doesn't, since anyone's no only does that while they're in both groups. So the pair is suggested
  again at once, and a new merger moves their order without asking.

## Rules that must always hold
1. My unit price never goes up, whether groups merge, a host leaves or a neighbor withdraws.
2. I'm never sent to an area that I didn't accept, or given a date after my latest.
3. Every unit that I ordered is in exactly one group. None is lost, and none is doubled.
4. A host never has more units to receive than they have room for, over all of their groups.
5. If I joined both groups, my two orders are only added together after I've said yes.
6. A purchase only goes ahead with enough units, and a host to receive them.
7. Only I, my host and the coordinators see my order, and only I can withdraw it or answer for it.
8. If I withdraw while a merger is waiting, repeating that request doesn't cost me my other order,
   unless I've since said yes or a new merger has been started.
9. Once my pickup day has come, only a coordinator can change where I collect a placed purchase.
10. A merger takes no area or day away from me, except where my own two orders differ.

## Other rules
Accounts
- An account has one token at a time. The first coordinator's is ADMIN_TOKEN, which no route replaces.
- A coordinator can't act as a member in their own name. But they hand out the tokens, so they could
  take a member's new one, which signs that member out. They're trusted not to. They can also add
  coordinators, and no route lists accounts, so check the `account` table when one is dismissed.
- Coordinators admit members, so there's no limit on their requests or on how far off a pickup is.
  One member can hold every host's room until a coordinator cancels their groups, and can learn a
  host's address by joining and withdrawing.
- A group's total is public, so someone who watches it can see an order's size, but not whose it is.
  Someone who is asked about a merger can tell that another member has yet to agree, or said no, but
  not who.

Groups
- Each group is on one of its product's offers, and all of its members pay the same unit price. An
  offer never changes. Its discounts start above its minimum, each needing more units and costing less.
- A member has one order in a group. To change it, they withdraw and join again.
- A member can't withdraw if that would cost the others their discount.
- Dates are in Western Indonesia Time (UTC+7), for the whole country.
- A group closes as its pickup day begins, and is canceled within minutes unless it has been placed.
  It's also canceled when its last member withdraws.
- Placing a purchase fixes its orders. It can be marked as delivered from its pickup day on.
- "Delivered" is the end: it frees the host's room and hides their address. So it has to wait for the
  last pickup.
- Each member's notices are numbered from 1. A number never changes, and a new notice has the highest.

Mergers
- Only two open groups that are both short can merge. The older keeps its id. They may still be
  short together, and can then merge again, but neither may end up further from its minimum.
- Only pairs merge. Three groups that would reach the minimum together stay apart if no two of them
  can wait for the same date.
- A new pickup area or date isn't "worse" if it's within the limits that the member gave.
- The merged group takes whichever of the two offers is allowed and nearest to going ahead, and then
  cheaper. It takes the earlier date if it reaches its minimum, and otherwise the later.
- The host of the group with more units stays if they can, then the other's, and then a new one.
- A combined order accepts exactly the areas that both did, and has the earlier latest date. Every
  other order comes through a merger with its limits unchanged.
- A group waits for one merger at a time, and can be joined or left meanwhile. A yes covers one
  total, so a member whose total changes is asked again. To keep just one order, withdraw the other.
- Anyone who withdraws from the older group of a waiting merger is asked about it for as long as they
  have an order in the newer, even one that they make later. A yes from before the withdrawal doesn't
  count. Withdrawing from the newer group can complete the merger.
- A no ends the merger, and every order stands. Silence never counts as a yes.
- A waiting merger holds no room, as someone may never answer. So the next suggestion, or any order,
  can take that room, and the merger is then outdated after its yes.
- A waiting merger keeps its offer, host and date, and never goes above the price that it showed. If
  it can't, it's `outdated`. A host who has filled up is noticed at the next answer or group change.
- Suggestions are greedy: pairs that reach their minimum come first, and the earliest date chooses
  first. They assume that each is done before the next is started. A pair that someone declined
  isn't suggested while that member is in both, though a coordinator may still ask again.

Hosts
- Volunteering means accepting any group in that area, on any date, up to the capacity. A group
  takes up room until it's delivered or canceled. To change area or capacity, leave and volunteer again.
- A new host is in the same area if possible, and then has the most room. Placed purchases get the
  first pick, and then the earliest dates.
- A host can't leave from the pickup day of a placed purchase on, until it's delivered or canceled.
  On the day itself a coordinator may still make them leave, even if they're that host.
- A host may leave with no replacement. A group with no host keeps its orders, but can't be joined or
  placed until a coordinator finds it one or merges it.
- A departing host's own order stays. They may withdraw it as any member may.
- A host's address is shown to the members of their groups, until the delivery.

Sizes
- An order, a minimum and a capacity are at most 10,000 units, and a price Rp 1,000,000,000. An order
  has up to 50 areas, an offer 20 discounts, and a member 100 orders in open groups.
