# Notes

## Open questions
SPEC.md is a brief, so these were decided here. Each is the owner's to overrule.

- **May a member withdraw, if that costs the others their discount?** No. Otherwise a merger into
  another price list, followed by a withdrawal, could leave someone paying more than before.
- **Does a departing host's own order leave with them?** No, for the same reason. They may withdraw
  it as any member may.
- **What if someone in both groups says no, or never answers?** A no ends the merger, and both of
  their orders stand. Silence never counts as a yes.
- **Is a new pickup area or date "worse"?** Not if it's within the limits that the member gave.
- **Whose day is it?** Dates are in Western Indonesia Time (UTC+7), for the whole country.

## Rules that must always hold
1. My unit price never goes up, whether groups merge, a host leaves or a neighbor withdraws.
2. I'm never sent to an area that I didn't accept, or given a date after my latest.
3. Every unit that I ordered is in exactly one group. None is lost, and none is doubled.
4. A host never has more units to receive than they have room for, over all of their groups.
5. If I joined both groups, my two orders are only added together after I've said yes.
6. A purchase only goes ahead with enough units, and a host to receive them.
7. Only I, my host and the coordinators see my order, and only I can withdraw it or answer for it.
