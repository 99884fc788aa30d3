# How the code fits together

This page is for programmers. README.md says what the program does, and NOTES.md has its rules.

## The book

main.stet is the command line, and storage.stet keeps the book in one JSON file. Only they use files or
the clock.

| Job | File | What it does |
|-|-|-|
| Reading sheets | sheet.stet | Reads the cells of a CSV file. |
| | intake.stet | Tells each sheet's kind, and enters its rows in the book. |
| | entry.stet | Says what each kind of row is known by. |
| | twins.stet | Catches a correction that would be taken for a new row. |
| The records | book.stet | Has all the records, and the only ways to change them. |
| | contracts.stet | Is the part of book.stet that signs and finishes contracts. |
| | defect.stet | Keeps one defect's findings, closures and deferrals. |
| | fund.stet | Keeps one fund's receipts, payments and contracts' rows. |
| | refusal.stet | Words each reason to turn a request down. |
| The output | listings.stet | Prints what's in the book. |

The book and the planner share item.stet, which names a repair or a scaffold, and money.stet.

## The planner

`planner.propose` takes a `Backlog` and returns a `Proposal`. It works in four steps:

1. It searches for the best affordable choice of jobs and scaffolds.
2. If urgent safety work is left short, it finds the least sum to appeal for. If that's nothing, or
   is more than the shortfall's table comes to, it searches again.
3. It keeps back the gifts that the sum relies on, and chooses the other work again if it has to.
4. The audit checks the result, and stops the program if it finds a fault.

| Job | File | What it does |
|-|-|-|
| The input | backlog.stet | Turns the book into one year's jobs, scaffolds and pots of money. |
| | trend.stet | Measures how quickly a defect is worsening. |
| Costing a choice | plan.stet | `Plan.of` turns any `Choice` into a `Plan`, whether or not it's affordable. |
| | payers.stet | Says which gifts may pay each charge. |
| | allocation.stet | Decides which funds pay which bills. |
| 1. The search | planner.stet | Runs the four steps, and tries the offers in different orders. |
| | offers.stet | Ranks the ways in which work could be added. |
| | draft.stet | Takes each offer in turn, if it's affordable and does some good. |
| | reach.stet | Finds cheaper scaffolds for the same jobs. |
| | cover.stet | Lists sets of scaffolds that reach every danger. Steps 2 and 3 use it too. |
| 2. The sum | appeal.stet | Finds the least sum, by trying every scheme if there are few. |
| | scheme.stet | Appraises one way to do all the urgent safety work. |
| | scheme_search.stet | Looks for a cheap scheme if there are too many to try. |
| 3. Keeping back | hold.stet | Works out how much of each gift the sum needs. |
| | spared.stet | Decides which jobs may still use that money. |
| 4. The checks | audit.stet | Checks each finished plan as the program runs. |
| | rules.stet | States what `Plan.of` is proved to keep. It never runs. |
| The output | report.stet | Writes the proposal out. |

Every plan comes from `Plan.of`, so the searches need few proofs: a poor choice makes a poor plan, but
not one that breaks a rule. rules.stet, the audit and the tests' model each say the rules again in
their own words. **Never merge them with the code that they check,** or one slip would change both.

### Words for work

- A **danger** is an urgent safety job. One that isn't funded **waits**, as a row of the shortfall.
  Every other job is **lesser** work.
- A **choice** names jobs and scaffolds. Its plan has a **pick** for each job that's funded or waits, a
  **charge** for each repair and scaffold, and a **grant** for each part of a charge that a pot pays.
- A job's **cheapest scaffold** is the one that it would need alone. That decides its worth, and the
  figures for sharing and coming back. Its **gift scaffold** is the only one that its gifts may pay
  for. They're the same, unless its repair and another of its scaffolds are both under contract.
- A job **brings** its gifts to its gift scaffold when it's done from it. A **sponsor** is a job, and
  never a gift. It's one that's chosen for the gifts that it brings.
- A **spared** job may use the money that the sum relies on. It's a danger, one of the sum's sponsors,
  or a **helper**, whose gift is needed to fund a danger now. The rest is **other work**.

### Words for money that's kept back

| Name | What it is |
|-|-|
| `Plan.held_for_rows` | The grants to the shortfall's rows. It's "Money held" in their table. |
| `Reliance` | Not money, but the work that the sum is for. It works out the next two. |
| `Reserve` | An input to `Plan.of`: all that the sum needs of each gift, which other work can't have. Spared jobs may spend it. |
| `Hold` | A result: what the sum needs of the money that the final plan grants to nothing. |

The `Money` table's Held column is a fund's grants to the rows, plus its `Hold.beyond_rows`.

## The tests and the proofs

`stet test` runs the tests, and `stet prove` proves the claims. .ci/run has the whole gate.

- **src/NAME.tests** tests one module. samples.tests has values that several of them start from.
- **src/commands/** runs the real command on a simulated machine, with a file for each subject. The
  helpers are in src/main.tests, and the shared books in books.tests.
- **src/drawn/** tries the planner on drawn books. worlds.tests draws them, model.tests tries every
  plan, and answers.tests reads what the planner said. Each other file has the tests of one subject.
- **test/** has scripts that run the built program, on README.md's example and on very large backlogs.
- **src/proofs/** has terms and lemmas for the claims, and proofs/ has the searches that Stet saved.
