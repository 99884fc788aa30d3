# Reviews

Bugs 1 to 4, and cases 1, 10 and 11, have since been mended. The owner has settled case 8: an urgent
safety job still can't be left out.

## 2027-01-09, of commit 19ae003

**Tried.** I ran the built program on about 130,000 drawn books of 2 to 40 defects, with contracts,
part-paid scaffolds and `--without`. None crashed, the money always added up, and the sum to appeal for
was always enough, and a penny less never was. On 96,000 more, of up to nine defects, the sum matched
a separate search of every plan. I also tried odd CSV and names, a book that's cut short or reached
through a link, 40 runs at once, lost output, 2,000 defects with up to 100 gifts (under 10 s), and
test/large.sh. I found two bugs, both in plans that have a shortfall.

Both use a scaffold, `tower`, at £20,000, and `plan 2026`. Every finding is dated 2026-05-01.

### Bug 1. A danger that the money covers isn't mended, if another danger is short of money

| Defect | Priority | Cost | Scaffolds | Purposes |
|-|-|-|-|-|
| parapet | urgent safety | £1,000 | tower | |
| window | routine | £8,000 | tower | glass |
| vault | urgent safety | £50,000 | | |

There's £11,000 of unrestricted money, and an £18,000 gift for glass.

- **Right:** mend the parapet and the window. The gift pays for the window and half the tower, and the
  unrestricted money for the other half and the parapet. The sum for the vault is still £50,000. No
  money that may pay for the vault goes to lesser work, and `add` accepts those four payments.
  README.md says "Mending a danger now still comes first", and that a job whose gift is needed to fund
  a danger isn't other work.
- **It did:** `Work for 2026: 0 jobs, £0`, with both dangers put off and all £29,000 held. Without
  the vault, it funds both jobs.

README.md allows that the search now and then misses a danger, so the owner may choose to bear this.
But here there's no choice among dangers, and it isn't chance. I tried 45 pairs of amounts that cover
the two jobs, where the gift is under £28,000 and the unrestricted money under £21,000. It left the
parapet out every time. Among the drawn books, about 2 in 1,000 plans with a shortfall funded fewer
dangers than they could have.

### Bug 2. Urgent work on a scaffold that's up is put off, while its own gift is shown as Left

| Defect | Priority | Cost | Scaffolds | Purposes |
|-|-|-|-|-|
| parapet | urgent safety | £1,000 | tower | |
| leak | urgent | £8,000 | tower | roof |
| vault | urgent safety | £50,000 | | |

There's £21,000 of unrestricted money, and an £8,000 gift for the roof.

- **Right:** mend the leak from the gift, while the tower is up for the parapet. The sum is £50,000
  either way. README.md says that what the sum doesn't need of a gift "still goes to other work", and
  that no job in reach is left out that what's Left could pay for.
- **It did:** funded only the parapet, showed the gift as £0 Held and £8,000 Left, and printed `Left in
  reach of this year's scaffolding: leak. Coming back adds £20,000 for tower.` If the leak needs no
  scaffold, it's funded.

In nearly every drawn case, what was left of the gift was just the job's price, as when a donor gives
the estimate.

### For the owner to decide

These follow from the rules as they're written, but each could hurt. I saw each of them happen.

1. **An old contract hides a new danger, and then closes it.** A £5,000 contract mends a pinnacle in
   2025, and stays live for its retention. In October 2026 the pinnacle is found again, as urgent
   safety work of £90,000. `plan 2027` shows it as funded for £0, with no shortfall or warning. Then
   `finish c1`, with no date, prints `Closed: pinnacle`, and it's in no later plan.
2. **So does a late bill, with no contract.** A £250 retention for the 2025 repair, dated November
   2026, closes that same new danger. The only sign is `Closed: pinnacle`.
3. **A wrong heading changes what a deposit means.** Under `contract no` in place of `contract`, a
   £1,000 deposit closes an urgent safety defect, and the contract still owes its whole £10,000. Under
   `invoice` in place of `reference`, `add --replace` cuts that contract to £1,000 and records no payment.
4. **A contract's bill with `contract` left blank counts twice.** £10,000 is spent, and is still owed.
   Nothing warns of it, and the next plan showed a £5,000 shortfall that wasn't real.
5. **A scaffold that has come down still counts as paid for.** A tower that was paid for in February
   2026, against a gutter that's still open, costs £0 in the plan for 2027. That hid a shortfall.
6. **A gift can be barred from paying what it owes.** It's under contract for a window's tower. A later
   survey adds a cheaper hoist, and the tower's stage payment is then refused.
7. **Leaving out a job can give away a danger's scaffold.** With `--without window`, the £28,000 gift
   that would have put up the parapet's tower goes to a routine porch. The plan asks for £20,000, and
   doesn't say that the request caused it.
8. **An urgent safety job can't be left out,** though the ticket makes no exception. That's the open
   question in NOTES.md.
9. **Two findings on one day can lose a safety mark.** "Soon, safety" and "urgent, not safety" count as
   urgent and not safety, so the job can be put off with no shortfall.

## 2027-01-09, of commit a02726c

The review above looked hardest at shortfalls. This one looked at plans that have none, and at books
that are kept for years. Its bugs and cases are numbered on from those above.

**Tried.** I ran the built program through 2,000 drawn histories of 90 commands each, with corrections,
withdrawals, closures, contracts and 21,000 adopted plans. A separate model agreed on what's refused,
what's open, the rates of worsening, the counts of deferrals, the balances and the plans' costs. I
compared 27,000 plans that have no shortfall, of up to nine defects, with a search of every plan. 97 in
100 were the best, which meets README.md's figure. I also tried 200 runs that were killed at random, a
save that fails, another file given as the book, and piping the program into itself. Nothing was lost.
The slowest of 40 awkward backlogs, with 2,000 defects and 100 gifts on five scaffolds, took 23 s.

I found two bugs. README.md allows that the search can miss the very best plan, so the owner may choose
to bear them. But each takes only two jobs, is plain to anyone who reads the plan, and is about sharing
or choosing a scaffold, which is what the program is for.

Both use a `hoist` at £3,500, a `tower` at £20,000, only unrestricted money, and `plan 2026`. Every
finding is dated 2026-05-01.

### Bug 3. Urgent work is put off, though the money covers it on a scaffold shared with a danger

| Defect | Priority | Cost | Scaffolds |
|-|-|-|-|
| parapet | urgent safety | £1,000 | hoist;tower |
| leak | urgent | £8,000 | tower |

There's £32,000.

- **Right:** mend both from the tower, for £29,000. SPEC.md asks for packages that share scaffolding,
  and README.md says that after the dangers it aims to fund as many urgent jobs as it can.
- **It did:** `Work for 2026: 1 job, £4,500`. It mended the parapet from the hoist, put off the leak,
  and showed £27,500 as Left.

It did so at every £500 step from £29,000 to £32,000. With £32,500 it prints the £29,000 plan, and
leaves the other £3,500 unspent. It also finds that plan at every step if the parapet isn't marked as
safety work, or lists only the tower.

### Bug 4. A plan pays for a dear scaffold when a cheap one reaches the same work

| Defect | Priority | Cost | Scaffolds |
|-|-|-|-|
| gutter | routine | £18,000 | hoist |
| window | routine | £30,000 | hoist;tower |

There's £50,000, which isn't enough for both.

- **Right:** mend the window from the hoist, for £33,500, and leave £16,500. NOTES.md says that a plan
  chooses among a job's scaffolds by what's left to pay, and nothing has been paid for either.
- **It did:** `Work for 2026: 1 job, £50,000`, with the tower put up for the window alone and £0 Left.
  That's £16,500 for nothing, and the plan doesn't mention the hoist.

It did the same with £51,000 and £51,499. With £49,999, or `--without gutter`, it prints the right plan.

It also overpays when there's money to spare. Take £500,000, a `hoist` at £3,500, a `nave` at £20,000,
a `tower` at £30,000, and these:

| Defect | Priority | Cost | Scaffolds |
|-|-|-|-|
| parapet | urgent safety | £1,000 | nave;tower |
| gutter | soon | £2,000 | hoist;nave |
| louvres | routine | £7,000 | tower |

The tower and the hoist do for all three, at £43,500. It put up the tower and the nave, at £60,000, and
printed `Sharing saves £3,500`. In 133 of 33,600 drawn plans, of 3 to 60 defects and with no gifts, the
same jobs could have been reached for less, by up to £34,000.

### For the owner to decide

These can be read as following the written rules, but each could hurt. I saw each of them happen.

10. **Correcting a bill's defect pays it twice, and leaves a danger closed.** An £8,000 bill for the
    gutter is entered against an urgent safety parapet. The cell is put right, and the sheet is added
    with `--replace`. That prints `Closed: gutter`, but both payments stay, £16,000 is spent, and
    `backlog` says `No defects are open.` The old row has to be withdrawn, and nothing says so.
11. **Correcting a gift's fund counts it twice.** A £10,000 gift for glass is entered under `general`,
    and then added with `--replace` under its own fund. Both funds keep it. The plan holds the copy in
    `general` for a £15,000 parapet, and appeals for £5,000 where £15,000 is needed.
12. **Sudden damage is taken as a yearly rise.** A parapet is £2,000 in May 2026, and £50,000 after a
    storm on 20 December. `plan 2027` prices it at £98,000, so with £60,000 in hand it isn't mended, and
    there's a shortfall of £38,000.
13. **Making a danger safe closes it.** A £200 bill for that, dated the day of the finding, closes a
    £9,000 urgent safety defect. The only sign is `Closed: parapet`.
14. **A contract can be overpaid without a warning.** A £25,000 stage payment on a £9,000 row is
    accepted. Only the figures in `contracts` show that it's over.
15. **"Names ignore spacing" only covers extra spaces.** A bill that's entered as `INV-311`, and again as
    `INV - 311`, is paid twice.
