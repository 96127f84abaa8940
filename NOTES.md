# Notes

## Open questions
- **Do the agency's limits include more than totals?** The spec speaks of rolling rest totals, so a limit is a least total in any window of a given length. Rules on how rest is split, such as "one period of six hours", aren't checked.
- **Can people hand over during an operation?** The spec doesn't say, so they can, at any minute. That never blames a person whom a handover would clear.
- **What if even the whole crew couldn't staff an operation?** It's taken to have been staffed as fully as it could be. Whoever that needs loses the rest, and the places left over are reported as unfilled.

## Rules that must always hold
1. Changing the ship's clock never gives me a minute of rest, and never takes one away.
2. I'm never counted in two roles at once, or in a role that I'm not qualified for.
3. An operation is reported as short exactly when the people recorded as working couldn't have staffed it.
4. I'm only named as having worked if the others couldn't have done without me. If several of us could have covered, the gap is the group's.
5. My corrected rest is a range that holds every way in which the gaps could have been covered, and a correction never adds rest.
6. No shortfall is missed, whichever minute its window starts on, and a doubtful one is never called certain.
7. A record that's unclear is refused or shown as unknown, and never guessed at.
