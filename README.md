# While the Scaffold Is Up

`scaffold` is a command for a cathedral's fabric committee, which looks after the building. Reaching a
defect often costs more than mending it, so it pays to do several jobs from one scaffold.

You give it your surveys, your money and your completed work, as CSV files saved from a spreadsheet.
It carries the repair backlog from survey to survey, and proposes each year's work in packages that
share scaffolding. It also prints the likely cost of putting the rest off. A gift is only used for its
purpose, and urgent safety work is always either funded or shown first as a shortfall.

## Try it

Run these commands from this folder. They build the program, record a small cathedral's sheets from
example/, and plan its work for 2027.

    stet release -o out/scaffold
    out/scaffold add example/*.csv
    out/scaffold plan 2027

The last one prints this plan:

    Work for 2027: 5 jobs, £118,025

    Package 1, on one scaffold: £73,200
      Item            Priority          Cost  Paid by          Description
      north-tower     scaffold       £48,000  general £48,000  Full scaffold to the north tower
      pinnacle        urgent safety  £17,400  general £17,400  Loose above the door
      parapet-gutter  urgent          £7,800  general £7,800   Leaking into the aisle
      Sharing saves £3,500 against reaching each job alone.

    Package 2, on one scaffold: £42,225
      Item            Priority     Cost  Paid by                Description
      south-transept  scaffold  £22,000  ashby-bequest £22,000  Scaffold to the south transept gable
      rose-window     soon      £17,600  ashby-bequest £17,600  Bowed panels
      gable-cross     routine    £2,625  general £2,625         Rusting dowel
      Sharing saves £22,000 against reaching each job alone.

    Package 3, from the ground: £2,600
      Item         Priority    Cost  Paid by         Description
      crypt-drain  routine   £2,600  general £2,600  Slow drain

    Put off: 2 jobs, likely to cost £800 more for each further year
      Defect             Priority  Put off before  Repair now  Each further year  Description
      louvres            soon                   0      £7,000               £500  Rotten belfry louvres
      clerestory-joints  routine                0     £12,800               £300  Open joints
      Left in reach of this year's scaffolding: louvres. Coming back adds £48,000 for north-tower.

    Money
      Fund           Purpose   Available  Planned  Held    Left
      general        any work    £78,650  £78,425    £0    £225
      ashby-bequest  glass       £45,000  £39,600    £0  £5,400

If there isn't enough money for the urgent safety work, the plan begins with `SHORTFALL` and the sum
to appeal for. The money that this work could use is then shown as Held, and no lesser job gets it.

The records, which this page calls the book, are kept in fabric.json. Delete that file to start again,
or name another with `--book`.

## The commands

Each year, `add` what's new, look at the `plan`, and adopt it once the committee agrees.

| Command | What it does |
|-|-|
| `add FILE...` | It records sheets of any kind, in any order. |
| `plan 2027` | It proposes that year's work, and changes nothing. |
| `plan 2027 --adopt` | It also remembers what the plan puts off. It spends no money. |
| `plan 2027 --without louvres` | It puts that job off, and plans from the others. |
| `backlog` | It lists the open defects. |
| `show louvres` | It prints one defect's history. |
| `funds` | It lists the money in each fund. |
| `contracts` | It lists the contracts, and what's owed on them. |
| `close crypt-drain --reason "Cleared"` | It closes a defect that needs no paid work. |
| `reopen crypt-drain` | It takes back a closure that was a mistake. |
| `finish c1` | It ends a contract, and closes the defects that it repaired. |

The exit code is 1 for a refusal, 2 for a bad command line or file, and 3 if output was lost. With 3,
any change has still been saved.

## What you add

Save each sheet as CSV in UTF-8. Its headings say which kind it is, and other columns are ignored.
But no two may have the same heading, and a money sheet can't have a `defect` or `scaffold` column.
Dates are written as 2026-05-31, and amounts in pounds. Names ignore case and extra spaces, and are
shown in lower case. A row is known by its columns in bold.

| Sheet | Columns |
|-|-|
| Scaffolds | **scaffold**, description, cost |
| Survey | **survey**, date, **defect**, description, priority, safety, cost, scaffolds, purposes |
| Money | **reference**, date, **fund**, amount, purpose |
| Contracts | **contract**, date, **defect**, **scaffold**, **fund**, amount |
| Work | **reference**, date, **defect**, **scaffold**, **fund**, amount, and optionally contract |

- **Survey.** Give a defect the same name in every survey. `priority` is urgent, soon or routine,
  `safety` is yes or no, and `cost` is for the repair alone. `scaffolds` lists each one that could
  reach it, as in `hoist;north-tower`, and is blank for work from the ground. `purposes` lists the
  kinds of gift that may pay for it, as in `glass;south aisle`.
- **Money.** A fund with a `purpose` is a restricted gift. Leave it blank for unrestricted money.
  A purpose can't be corrected, so withdraw the money, and add it to a fund with a new name.
- **Contracts.** Each row promises a fund's money for one item: the scaffold or, if that's blank, the
  defect's repair. A sheet with a `reference` column is work, and one with `contract` and no
  `reference` is contracts, so take care over those two headings.
- **Work.** A row with `scaffold` and `contract` blank pays for the repair, and closes the defect.
  So record a deposit under a contract. If you `reopen` a defect, correcting its payment leaves it
  open. Enter a scaffold's bill once, on a row of its own, against a defect that it was put up for,
  ideally the one that will be finished last. To split a bill, give each fund a row.

Adding a row again changes nothing. To correct one, or to give a scaffold a new price, add it with
`--replace`. Replacing an amount with 0 withdraws a gift, a payment or a contract's row, and it
takes `--replace` to bring that row back. One bad row stops the whole run, and nothing is saved.

## Where to take care

The program can only go by what's in the sheets. These are the easiest ways to get a wrong answer.

- **Any plain payment for a repair closes its defect,** even a late retention, or a bill for making
  it safe. A plain payment is one that names no contract, and it closes the defect unless that was
  found again after the payment's date. The only sign is a `Closed:` line, so read what `add` prints,
  and `reopen` the defect if it isn't mended.
- **A misnamed or blank `contract` column makes a stage payment a plain one.** The contract still owes
  that money, so it counts twice, and a payment for a repair closes its defect too. Put the sheet
  right, and add it again with `--replace`.
- **Sudden damage is taken as a yearly rise,** which can nearly double next year's price. If a storm
  takes a parapet from £2,000 in May to £50,000 in December, next year's plan prices it at £98,000.
- **Names ignore only extra spaces,** so `INV-311` and `INV - 311` are two bills, and both are paid.
- **The book can't tell when a scaffold comes down.** One that's been paid for may be taken as still
  up in that year's plan and the next.

The fine print, below, gives the other limits beside the rules that they belong to.

## How it chooses

A plan aims to fund as many urgent safety jobs as it can, then as many other urgent ones, and then the
work that's worth most. Nothing ranks one urgent safety job above another. A job is worth more if it's
worsening quickly, pressing, unsafe, hard to reach or often put off. NOTES.md has the figures.

This is a search, and it can miss the very best plan. On small test backlogs it finds that at least 95
times in 100. When money is short, it can fund fewer urgent safety jobs than it could have. The jobs
that it misses are still shown as a shortfall.

## What's proved, and what's only tested

The compiler has proved these rules for every input:

- A defect that a survey leaves out stays as it was.
- No fund is ever overdrawn, and each always has all that it owes on contracts.
- A plan uses a gift only for a job of its purpose, or for that job's scaffold.
- A plan costs each scaffold that it uses exactly once.
- Each urgent safety job is funded or is a shortfall, and a plan that leaves any of it unpaid begins
  with `SHORTFALL`.

That funded work is paid in full, and that the sum to appeal for covers the urgent safety work, aren't
proved. They're checked on every plan before it's shown.

The rest is only tested. That includes reading the sheets, saving the book, and printing all but a
plan's first words. It also includes that the program doesn't crash or refuse a fair request, and that
its plans are good ones. No proof says that a plan funds all that it could, even of the urgent safety
work. "How far it's checked", at the end of this page, has the full lists.

## For programmers

DESIGN.md says how the code and its tests fit together. NOTES.md has the rules that must always hold,
and the smaller ones that this page leaves out.

## The fine print

Below, a danger means an urgent safety job.

### Correcting a row's fund, defect or scaffold

A row is known by those cells, so changing one makes a new row. To move a receipt, a contract's row or
a payment, list the old row with 0 beside the new one, and add them with `--replace`.

With or without `--replace`, a new or restored row is refused if the book already had another of its
kind with the same reference, date and amount, which the run doesn't list in any of its sheets. For a
contract's row, the contract is its reference. Rows of 0 match nothing. The message names the other
row's fund and any defect. If both rows are right, as when a bill is split equally, list the other one
unchanged.

This has limits:

- **If you change the reference, date or amount too, nothing matches,** and both rows count.
- **A run that lists both rows keeps both.** So do rows that are added together, and rows that were
  doubled before this check. Withdraw the wrong one.
- **A correction of a row that's in the book isn't checked.** If a bill is split between two funds,
  and you change one row's fund to the other's, that replaces the other row, and the old one stays.
- **Rows are still entered in order.** Put the withdrawal first, or the new row may overdraw its fund.
  Money is entered before work, so a gift that's been spent can't move until its payments are withdrawn.

### Leaving a job out

If a job can't go ahead this year, `scaffold plan 2027 --without rose-window` chooses the plan from
the other jobs. Give `--without` once for each job. Every job's price and worth stay as they were.

The job isn't funded, and brings no gift to a scaffold. Its defect stays open, and it's listed and
counted under `Put off` like any other. That section then ends with a line such as:

    Left out on request: louvres, rose-window.

With `--adopt`, it's recorded as put off that year. The request isn't remembered, so the next plan may
choose the job.

A job can be left out if only its scaffold is under contract. But the run is refused, and no plan is
printed or adopted, if:

- a name isn't an open defect's;
- a live contract covers the repair, and hasn't been outgrown; or
- **it's an urgent safety job,** even one that would be a shortfall anyway, since that's always
  either funded or shown first as a shortfall.

Leaving out a job whose gift would have paid for a danger's scaffold can cause a shortfall, or raise
it. The sum to appeal for then does without that job, and its gift may go to other work. What's said
below of that sum supposes that you plan again with the same jobs left out.

### Work that's under contract

**Signing.** A contract is live from its first row until it's finished. A row is checked like a
payment, but closes nothing. A new or restored row needs an open defect and can't join a finished
contract, and only one live contract can cover an item. A withdrawn row covers nothing. A shortfall
doesn't stop a contract being recorded.

**Paying.** A work row that names a contract is a stage payment. That contract, live or not, has to
cover its item from its fund. It never closes a defect, and never counts as "Already paid". A
contract's row owes its amount less its stage payments, and never less than £0. What's owed counts as
spent in every check for an overdraft, and `contracts` and `funds` show it.

**Finishing.** `scaffold finish c1 --date 2026-09-30` closes each open defect whose repair c1 covers,
unless it was last found after that date, or has outgrown the contract, as below. The date is today by
default, and can't be in the future or before any of the contract's rows. What's still owed, such as a
retention, stays owed until it's paid or corrected.

**Planning.** A fund's Available leaves out what it owes. An item under a live contract costs £0 in
any year's plan, with the contract as its payer. Full prices still decide worth, cheapest scaffolds,
and the figures for sharing and coming back.

- A scaffold under contract is up for any job, even after its own defect is closed. So **a contract
  is the way to keep a scaffold up.** Give it one of its own, and finish that when it comes down.
- A repair under contract is always funded if it's from the ground, or a scaffold under live contract
  reaches it. It's then done from the first of those that it lists. Otherwise it needs a scaffold
  like any job, so it can be put off or be a shortfall.

This has limits:

- **A contract is taken as its item's whole price.** If it's for only part of a repair, or the price
  has risen since, the plan asks for nothing more, and may miss a shortfall, unless the repair has
  outgrown it. Correct the row, or add one from another fund.
- **It counts until you finish it,** even if its scaffold has come down, or its defect was closed and
  has been found again, unless that finding outgrows it.
- **A contract can be overpaid without a warning.** A stage payment above what's owed is accepted if
  the fund has the money. Only the figures in `contracts` show it.
- **A gift's stage payment for a scaffold is refused once a later finding lists a cheaper one,** if
  the payment is dated on or after that finding. The gift still owes the money until you correct or
  withdraw the contract's row.
- **A deposit that's already in the book stays a plain payment.** To put it under a contract, withdraw
  it, add the contract, and then bring it back by `--replace` with its `contract` filled in.

### A danger that has outgrown its contract

A repair has outgrown its contract if its latest finding:

- is urgent safety work;
- is dated after all that contract's rows for the repair; and
- estimates more than their total, from all funds.

Withdrawn rows don't count, and nor do rows for scaffolds. Plans then treat the repair as under no
contract, and `finish` leaves it open. All else about the contract is as before. It owes what it owed,
takes stage payments, keeps its scaffolds up, and stops another contract from covering that repair.
So finish it before you sign a new one.

The book can't tell new damage from a new price for the same work, so this rule has limits:

- **Any other finding is still taken as paid for,** and `finish` closes it. That includes work that's
  urgent but not safety, however dear. It also includes a new danger that's estimated at no more than
  the rows' total, even if all that money has been spent.
- **One row on or after the finding's date covers the danger again,** however small it is. So does
  correcting a row's date to then, or raising the total to the estimate.
- **A penny over is enough, and the plan then asks for the whole price.** What the contract has paid
  or still owes doesn't count toward it, so the shortfall can be too high. If the contract does cover
  the work, correct its row.
- **`finish` goes by the book as it stands,** so add any new survey first. A finding that's entered
  later, and dated no later than the finishing date, leaves the defect closed until you `reopen` it.
- **A bill that names no contract still closes the defect,** so name it on a retention's row too.

### A scaffold's bill that follows the repair

A gift can't pay for a scaffold if the defect was closed on the bill's date, and its latest closure
by then is more than 365 days before that date. The run is refused:

    glass can't pay for tower, since window was closed on 2019-07-01

Unrestricted money can still pay that bill, and a payment for a repair has no such limit. The book
can't tell what a scaffold served, so this rule has limits:

- **Within the 365 days, a bill is accepted** even if the scaffold went up for something else. After
  them it's refused, even if it really is the last bill for that repair.
- **Each payment for a repair is a closure,** unless it's a stage payment, so a late one starts the
  365 days again. Finishing a contract is a closure too, of the defects that it closes.
- **It goes by the book as it stands when the row is entered,** so put a repair's row above any later
  bills. A correction is checked like a new row. A payment that's already in the book stays: adding
  it again changes nothing, and it can be withdrawn.

### A scaffold that's already paid for

A payment for a scaffold, other than a stage payment, counts toward it in a plan if both of these hold:

- It's dated no earlier than the year before the plan's.
- The defect that it's entered against was open on that day, and has stayed open ever since.

The plan charges the price less all the payments that count, from any fund, and never less than £0.
Below the scaffold's table it prints a line such as `Already paid for tower: £40,000.` The full
price still decides which scaffold is a job's cheapest, what a job is worth, and the figures in
"Sharing saves" and "Coming back adds".

The book can't tell when a scaffold comes down, so this rule has limits:

- **A scaffold that has come down can still count.** If its defect stays open, that year's plan and
  the next take it as paid for, and may be too low or miss a shortfall.
- **A scaffold that's still up can be costed again.** Its payment stops counting when its defect is
  repaired or closed, even if other jobs still need it. It also stops in the second year after its
  date, so one from December 2026 doesn't count in the plan for 2028. To keep a scaffold up, record a
  contract for it.
- **It goes by the dates in the book,** in whatever order they were entered. A closure ends a payment
  even if a later survey finds the defect again, and a bill that's dated while its defect was closed
  never counts. A closure that's taken back, by `reopen` or by withdrawing the repair's payment, is
  treated as never having happened.
- **It doesn't know what a bill covered.** Extra weeks of hire count toward the price like any other
  payment.

### The sum to appeal for

The `SHORTFALL` line gives the least new unrestricted money with which that year's plan would fund
all the urgent safety work, if it came before any more work was recorded. Add that much, and the plan
has no shortfall. If no new money is needed, the plan funds all that work.

The sum is never above the table's "Short by" total. It can be less, since another job may bring its
gift to a scaffold, or one scaffold may do for two. The plan then says so, and names any other jobs
that the sum relies on:

    These rows come to £22,000, but planning again with £9,000 more covers them.
    That takes the gifts that come with: window.

- **With up to six open defects, the sum is exactly the least.** A penny less isn't enough.
- **With more, it's the best that a limited search finds.** It's always enough, but a smaller sum
  might do, and a named job might be needless on other scaffolds. In over 1,000 trial backlogs of
  12 to 120 defects it was the least every time. Expect it to miss more often among thousands.

### Gifts that the sum relies on

While there's a shortfall, no money that the sum relies on goes to other work, even if that's urgent.
So the sum is still enough after the plan's other work is paid for, and all that it shows as Left is
spent. Other work is every job except these, along with any scaffold that none of these uses:

- an urgent safety job;
- a job whose gift the sum relies on;
- a job whose gift is needed to fund an urgent safety job in this plan.

The plan holds what the sum needs, and the rest of a gift still goes to other work. Where either of
two gifts would do, it may hold either. The `Money` table counts what's kept back as Held. The
shortfall's own table shows only the money that's held for its rows.

- **Mending a danger now still comes first, and that can raise what the rest will need.** It may take
  a gift that the sum relies on, or a hoist where the sum counted on one tower for everything.
- **So can doing the other two kinds of job early.** If a window's gift puts up the tower and the
  window is finished before the appeal's money comes, the tower is costed again for the parapet.
- **The sum supposes that what's already paid for a scaffold still counts.** If that payment is
  entered against other work, it stops counting when that work is recorded, as above.

That work doesn't wait. To keep its scaffold up for the danger, put the scaffold under a contract.

### What the search always tries

However large the backlog is, the search tries these as it goes:

- **A danger is tried beside a job whose gift could pay toward its scaffold,** even if another danger
  has to wait. But that job can't be paid from a gift that a waiting danger could use.
- **A job that needs a new scaffold is costed with other jobs moved to it,** if that saves another.
- **A plan with no shortfall never keeps a scaffold that it could swap** for one that does the same
  jobs for less, if the funds could pay that way. Changing several at once might still save more.

### How long it takes

A plan takes up to about 15 seconds for 2,000 defects. For 10,000 it takes from a few seconds to a
minute, and far longer if many gifts share a few scaffolds. Looking for the sum to appeal for adds up
to about a second. If other work has to make way for it, a large plan takes up to half as long again.
Adding 10,000 contract rows and a stage payment on each takes about 10 seconds.

## How far it's checked

**These rules are proved of the book.**
- Only a finding, a payment for a repair, a closure or finishing a contract can close a defect, and
  each changes no defect but its own. So one that a survey leaves out stays as it was. Without
  `--replace`, a finding never closes its own defect. Correcting a payment never brings back a closure
  that was taken back, unless that payment had been withdrawn or was a stage payment.
- No contract's row or stage payment closes a defect. Finishing a contract closes just the defects
  whose repairs it covers, except any that was found after the finishing date or has outgrown it. No
  contract is finished twice.
- No fund is ever overdrawn, and each always has all that it owes. A fund's purpose never changes.
- A contract only takes on an item if it's live, the defect is open, and no live contract covers that
  item. A stage payment is only recorded if its contract covers its item from its fund.
- A payment from a gift is only recorded if the finding that was the latest on the day of the work
  lists the gift's purpose. If it's for a scaffold, that finding lists the scaffold, and no cheaper
  one. And the defect was open that day, or had been closed in the 365 days before. The same goes for
  a contract's row.
- A row that's already in the book changes nothing, and a corrected receipt, payment or contract's
  row isn't counted beside the old one. Recording one loses no other from its fund, and recording a
  finding loses nothing else of that defect's history.
- What's already paid for a scaffold is the sum of just the payments that count, by the rule above.
- Adopting a plan leaves each open defect with one decision for that year. The count of deferrals
  follows from those decisions by the rule in NOTES.md.
- With `--adopt`, a job that `--without` names stays open, and is recorded as put off that year.
- Of two findings on one day, the graver counts, so a defect only loses its safety mark to a later
  finding or a more pressing one.
- A measured rate of worsening follows the rule in NOTES.md, and an assumed one is at least 5%.

**These are proved of what the planner is given.**
- It has each open defect once, except those that `--without` names, and no closed one. Each has its
  latest finding, that finding's scaffolds and gifts, and its count of deferrals. Its price is its
  estimate, plus its yearly rise for each year since.
- So no plan funds a job that `--without` names. That option changes no job's figures, and no scaffold
  or fund.
- `--without` is refused for an urgent safety job, or a repair that counts as under contract.
- It has each fund's purpose and its balance less what it owes, and each scaffold's price and sum
  already paid.
- A repair or a scaffold counts as under contract when a live contract covers it, and only then. But a
  repair that has outgrown its contract doesn't. If a repair and some of its scaffolds are under
  contract, it may only use the first of those that it lists.

**These are proved of every plan,** whatever work the search chooses. Most of them are spelled out in
src/rules.stet.
- Each scaffold that's used is costed exactly once, at its price less what's already paid, or £0.
  No other is costed. Each job that's funded or a shortfall is costed once, at its price, with a
  scaffold that reaches it if it needs one. What counts as under contract costs £0.
- A gift pays only for a job of its purpose, or for that job's cheapest scaffold if it's done from it.
- No fund gives more than it has free, and every penny of a cost is either given or counted as unpaid.
- Each urgent safety job is funded or a shortfall. While a shortfall is unpaid, every fund that may
  pay it gives all that it has to urgent safety work.
- A repair under contract is funded if it's from the ground, or a scaffold under contract reaches it.
- If a shortfall leaves anything unpaid, the plan's text begins with `SHORTFALL` and the sum.
- With that sum or more added as unrestricted money, planning again shows no shortfall. That the money
  really covers the work isn't proved, but is checked as below. The proof supposes that adding the
  money changes no job, scaffold or gift, which is tested.

**These are checked on every plan,** but not proved. An audit checks each plan before it's shown, and
if it found a fault, the program would stop, and print and save no plan. It also checks the first four
rules above again.
- Funded work is paid in full. That includes the plan that's made once the sum has been added.
- No urgent safety job is left unfunded unless the plan has a `SHORTFALL` line.
- The sum is no more than its table's total. With it added, there's a way to fund all the urgent
  safety work that keeps the rules above.
- There's still such a way once the other work is paid for and all that's Left is spent. The audit
  takes the planner's word for which jobs are other work. That planning again then finds the way is
  only tested, on up to 30 defects.

**The tests alone cover the following.**
- Reading the sheets, and passing each command to the right part of the program. That includes which
  of the planner's jobs `--adopt` records as funded, and that names ignore case and spacing.
- That changing a row's fund, defect or scaffold doesn't count it twice, within the limits above. The
  refusals are compared with a model, on drawn runs of all three kinds of row.
- That a job that `--without` names is printed under `Put off`. With that option, the plan and the sum
  are compared with a model that tries every plan for six defects.
- How amounts are written, and all that's printed after a plan's first words. That includes the
  shortfall's rows, the `Money` table and the "Already paid for" lines. Each scaffold's printed cost
  is compared with a model, on drawn histories of findings, closures and bills.
- The last step of every command, which replaces control characters and writes the text out.
- What `contracts`, `funds` and `finish` print, and which dates `finish` refuses. That a second
  fund's row for an item needs an open defect and a live contract too.
- That a scaffold under contract is up for other jobs, and that full prices still decide worth and the
  figures for sharing. The comparisons with a model, below, include books with contracts.
- That a late bill for a scaffold is refused only as described, and after any other reason.
- That a new payment for a repair closes its defect, and that withdrawing it takes that back.
- The exact figure for an assumed rate of worsening, and which of two equally cheap scaffolds counts
  as the cheapest.
- That the search finds good plans, and reports no needless shortfall. It's compared with a model
  that tries every plan for six defects, both with and without a shortfall.
- That no danger waits that could join the plan, by itself or beside one job that has a gift. That's
  tried on up to 14 defects, also with the search cut short as it is on a large backlog.
- That no job is put off that the money would cover if other jobs moved to its scaffold. That's tried
  in the same way, on plans with no shortfall.
- That a plan with no shortfall keeps no scaffold that it could swap for less. A model tries every
  swap, on up to 40 defects. A script tries cases of this and the two above on over 2,000 defects.
- That the sum is the least, and that each named job is needed. Both are compared with the same
  model, on six and ten defects.
- Which jobs are other work, and that no more is held than the sum needs. Both are compared with the
  same model, on six and nine defects. In about 1 trial in 20,000, it held more than it had to.
- That holding gifts back leaves out no danger, and no job in reach that what's Left could pay for.
- That a failed or interrupted run changes nothing, and that two runs at once lose nothing.
