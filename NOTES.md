# Notes

## Rules that must always hold
1. A defect stays open until someone closes it, records its repair or finishes its contract. A survey that leaves it out never closes it, and nor does a contract's row, a stage payment or leaving it out of a plan.
2. A restricted gift pays only for its stated purpose. It never pays for a scaffold against a defect that's closed on the bill's date, more than 365 days after it was last closed.
3. A scaffold that several jobs share is costed exactly once.
4. An urgent safety item is either funded in full or shown first as a shortfall, and money that it could use never goes to lesser work while it waits.
5. No fund spends more than it has. What it owes on contracts counts as spent, so that's never spent on anything else, or offered by a plan.
6. Nothing is counted twice or half saved: adding a file again, or adopting a year's plan again, counts once, and a run that fails changes nothing, unless all that failed was printing its output.
7. Changing only a row's fund, defect or scaffold never counts its money twice, unless the run lists both rows, or the changed row lands on another that's already recorded. That's accepted as a correction of the other row, and the old row stays.
8. While a payment for a scaffold counts, no plan asks for that money again, and one that doesn't count never lowers a cost or hides a shortfall. README.md says when one counts.
9. Adding the sum on the SHORTFALL line, as unrestricted money, always gives that year a plan with no shortfall, if the same jobs are left out. The sum is never above the table's "Short by" total, and with up to six open defects, a penny less is never enough.
10. Even after a plan's other work is paid for, and all that it shows as Left is spent, the sum is enough to pay for all the urgent safety work, if the same jobs are left out. README.md says what other work is. That's at the plan's own prices: no work waits because recording it would have a scaffold costed again.
11. No plan charges for an item that a live contract covers, unless it's a danger that has outgrown that contract. No contract hides or closes such a danger. README.md says when one has outgrown it.
12. A plan never funds a job that it was asked to leave out, and never drops it from what's printed.
13. A plan with no shortfall never keeps a scaffold if swapping it for another would do the same jobs for less, and the funds could pay that way.

## Other rules

### Findings and prices
- An amount is from £0 to a billion pounds. A date can't be later than tomorrow, in UTC.
- The latest finding gives a defect's priority, price, scaffolds and purposes. Of two on one day, the graver counts: the higher priority, then a safety one, then the higher estimate. If they tie on all three, the one that was entered first counts.
- A closed defect opens again if it's found on a later day, and its rate of worsening and count of deferrals then start afresh. So correcting a finding's date can open or close its defect.
- A defect's yearly rise is in the surveyor's estimate for the repair, so it includes inflation. It's measured from the last finding that's at least 12 calendar months before the latest, in a straight line, rounded up to a pound and never below 0. With no such finding, it's 5% of the estimate, or the rise so far if that's more.
- A repair's price rises once for each calendar year, and a scaffold's doesn't rise. A year before an open defect's latest finding can't be planned, and nor can one in which a repair would pass a billion pounds.

### Money and contracts
- A run enters scaffolds, then surveys, money, contracts and work, and a fund can't be overdrawn after any row. So to withdraw a gift along with its payments or its contracts' rows, withdraw those in an earlier run.
- One reference or contract charges a fund for a scaffold only once, whichever defect its row names.
- A row that matches an unlisted one is refused for that before any reason of the book's, such as an overdraft or a missing `--replace`. If it matches several, the message names the first.
- A payment that's been withdrawn isn't listed by `funds`. A payment of 0 is refused unless the book has that row, and older books didn't keep the rows that were withdrawn.
- A gift's payment is checked against the defect that it names, and today's scaffold prices. So a stage payment for a scaffold goes by its own defect, which may be another than its contract's row names. Bringing back a payment that was withdrawn is checked like a new row, but a later change to a finding or a closure doesn't undo one.
- A repair's payment that becomes a stage payment takes its closure back, and one that stops being one closes the defect like a new payment.
- A contract's row can be corrected or withdrawn after its defect is closed or its contract is finished. Withdrawing it leaves its stage payments as they are, and they can still be withdrawn.
- Even a withdrawn row stops its contract being finished before that row's date, but a stage payment doesn't. Finishing can't be taken back, though its closures can, by `reopen`.

### Choosing work
- A job's worth is its yearly rise, plus 10% of its cost if it's routine, 30% if soon or 60% if urgent, 20% more for safety and 10% more for each deferral, plus 10% of its share of its cheapest scaffold. Of two equally cheap scaffolds, the first that's listed counts as the cheapest.
- A plan chooses which scaffolds to put up by what's left to pay, so it may use a tower that's paid for in place of a hoist. A job whose repair isn't under contract is then done from its cheapest scaffold that's up, whether that's under contract or not. A danger that waits is never costed with a new scaffold if one under contract reaches it.
- A gift that may pay for a scaffold may pay for all of it, and other jobs then share it for nothing.
- A plan may spend all the money that's recorded and is neither spent nor owed, and uses gifts before unrestricted money. It doesn't save up for next year.
- A scaffold has a row in a plan only if a funded job or a waiting danger uses it, even if it's under contract or paid for. "Already paid for" is printed only with that row, and gives the whole sum of the payments that count, even if that's more than the price.
- If a request to leave jobs out has several faults, the message gives one: a name that isn't an open defect's, then a repair under contract, then an urgent safety job.

### Shortfalls
- While a danger waits, a gift pays for its own job before a danger's scaffold, if the job couldn't be paid for otherwise and no waiting danger could use that gift. Unrestricted money then pays more of the scaffold, so less is held. A plan only raises its table's total that way to mend another danger.
- The jobs that a smaller sum relies on are named even if the plan already funds them. They're sorted by character, so "bay 10" comes before "bay 2". With more money than the sum, the plan may choose other jobs. If the table comes to the sum, no jobs are named, and the sum relies on as few of the plan's own jobs as it can.
- What a plan spends of a gift on work that isn't other work counts toward what the sum needs of it, so that much less is held.
- If the table would ever come to less than the best sum that's found, the table gives way, so that rule 9 is kept: the plan is made again so that its rows come to at least the sum, even if it then funds less. A job that can't be dropped without taking the table below the sum doesn't count as other work.

### Adopting a plan
- A plan can be adopted for next year at the latest, and adopting a year again replaces its decisions.
- A defect has been put off once for each adopted plan that left it out, and once for each earlier year's plan that funded it if it's still open. A plan stops counting once the defect is closed on or after the date of the finding that the plan went by. Older books don't say which that was, so their plans stop counting at a closure in the plan's year or later.
