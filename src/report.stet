// Writes a plan out for the committee.
import unicode
import ./appeal { Appeal }
import ./backlog { Backlog, Job, positions }
import ./hold { Hold }
import ./item { Item }
import ./money { pounds }
import ./plan { Pick, Plan }
import ./planner { Proposal }
import ./trend

type Report { backlog: read Backlog, plan: read Plan, hold: read Hold }

pub fn of(backlog: Backlog, proposal: Proposal) -> Text {
  claim match proposal.appeal {
    some(appeal) =>
      result.starts_with("SHORTFALL: urgent safety work needs {pounds(appeal.sum)} more")
    none => result.starts_with("Work for ")
  }

  report = Report { backlog, plan: proposal.plan, hold: proposal.hold }
  shortfalls = if proposal.appeal is some(appeal) { report.shortfalls(appeal) } else { "" }
  shortfalls + report.packages() + report.deferrals() + report.pots()
}

fn Report.shortfalls(self, appeal: Appeal) -> Text {
  waiting = @plan.picks.filter(pick => not pick.is_funded)
  var rows: List<List<Text>> = [["Item", "Cost", "Short by", "Money held", "Description"]]
  var notes = ""
  for (scaffold, picks) in @by_scaffold(waiting) {
    for item in items_of(scaffold, picks) {
      at = @charge_for(item)
      charge = @plan.charges[at]
      if charge.stage != :shortfall { continue }  // A scaffold that a package already pays for.
      (name, description) = @label(item)
      rows.push([name, pounds(charge.cost), pounds(@plan.unpaid[at]), @payers(at), description])
      if item is :scaffold(way) { notes.add(@already_paid(way)) }
    }
  }

  "SHORTFALL: urgent safety work needs {pounds(appeal.sum)} more in {@backlog.year}\n"
    + indented(rows, [:left, :right, :right])
    + notes
    + @smaller_sum(appeal)
    + "\n"
}

// Explains a sum that's less than the table's total.
fn Report.smaller_sum(self, appeal: Appeal) -> Text {
  total = @plan.shortfall()
  if appeal.sum == total { return "" }
  sponsors = @hold.work.jobs.keys().filter(job => not @backlog.jobs[job].is_urgent_safety())
  names = sponsors.map(job => @backlog.jobs[job].name).sorted().join(", ")
  "  These rows come to {pounds(total)}, "
    + "but planning again with {pounds(appeal.sum)} more covers them.\n"
    + if names.is_empty() { "" } else { "  That takes the gifts that come with: {names}.\n" }
}

fn Report.packages(self) -> Text {
  funded = @plan.picks.filter(pick => pick.is_funded)
  total = @plan.charges.sum(charge => if charge.stage == :shortfall { 0 } else { charge.cost })
  var text = "Work for {@backlog.year}: {funded.size.with_noun("job", "jobs")}, {pounds(total)}\n\n"
  for at, (scaffold, picks) in @by_scaffold(funded) {
    text.add("Package {at + 1}, {@package(scaffold, picks)}\n")
  }

  text
}

fn Report.package(self, scaffold: Size?, picks: [Pick]) -> Text {
  var rows: List<List<Text>> = [["Item", "Priority", "Cost", "Paid by", "Description"]], total = 0
  for item in items_of(scaffold, picks) {
    at = @charge_for(item)
    (name, description) = @label(item)
    grade = if item is :repair(job) { @backlog.jobs[job].finding.grade() } else { "scaffold" }
    rows.push([name, grade, pounds(@plan.charges[at].cost), @payers(at), description])
    total += @plan.charges[at].cost
  }

  lines = indented(rows, [:left, :left, :right])
  shared = scaffold else return "from the ground: {pounds(total)}\n{lines}"
  separately = picks.sum(pick => @cost_to_reach_alone(@backlog.jobs[pick.job]))
  saving = separately - @backlog.scaffolds[shared].cost
  "on one scaffold: {pounds(total)}\n{lines}"
    + @already_paid(shared)
    + if saving > 0 {
      "  Sharing saves {pounds(saving)} against reaching each job alone.\n"
    } else {
      ""
    }
}

fn Report.already_paid(self, at: Size) -> Text {
  scaffold = @backlog.scaffolds[at]
  if scaffold.paid == 0 or scaffold.contract is not none { return "" }
  "  Already paid for {scaffold.name}: {pounds(scaffold.paid)}.\n"
}

// Returns all that isn't funded, with the dearest to put off first.
fn Report.put_off(self) -> List<Job> {
  claim every job in @backlog.left_out { result.has(job) }

  funded = Set.of(@plan.funded_jobs())
  var jobs = positions(@backlog.jobs).filter(at => not funded.has(at)).map(at => @backlog.jobs[at])
  jobs.extend(@backlog.left_out)
  jobs.sort_by(job => (job.finding.gravity(), -job.trend.yearly, job.name[..]))
  jobs
}

fn Report.deferrals(self) -> Text {
  jobs = @put_off()
  if jobs.is_empty() { return "Nothing is put off.\n\n" }

  var rows: List<List<Text>> = [
    ["Defect", "Priority", "Put off before", "Repair now", "Each further year", "Description"],
  ]
  for job in jobs {
    rows.push([
      job.name,
      job.finding.grade(),
      "{job.times_put_off}",
      pounds(job.due()),
      job.trend.describe(),
      job.finding.description,
    ])
  }

  "Put off: {jobs.size.with_noun("job", "jobs")}, likely to cost "
    + "{pounds(jobs.sum(job => job.trend.yearly))} more for each further year\n"
    + indented(rows, [:left, :left, :right, :right, :right])
    + indent(trend.legend(jobs.map(job => job.trend)) + @missed_scaffolds(jobs))
    + @left_out_on_request()
    + "\n"
}

fn Report.left_out_on_request(self) -> Text {
  if @backlog.left_out.is_empty() { return "" }
  "  Left out on request: {@backlog.left_out.map(job => job.name).sorted().join(", ")}.\n"
}

// Jobs that could have shared this year's scaffolding will need their own. That's counted once for
// each scaffold, and not for each job.
fn Report.missed_scaffolds(self, deferred: [Job]) -> Text {
  up = @plan.scaffolds_up()
  in_reach = deferred.filter(job => job.is_reached_by(up))
  var text = ""
  for at, scaffold in @backlog.scaffolds {
    names = in_reach.filter(job => job.cheapest_scaffold == at).map(job => job.name).join(", ")
    if names.is_empty() { continue }
    text.add(
      "Left in reach of this year's scaffolding: {names}. "
        + "Coming back adds {pounds(scaffold.cost)} for {scaffold.name}.\n"
    )
  }

  text
}

fn Report.pots(self) -> Text {
  if @backlog.pots.is_empty() { return "No money has been recorded.\n" }
  var rows: List<List<Text>> = [["Fund", "Purpose", "Available", "Planned", "Held", "Left"]]
  for at, pot in @backlog.pots {
    grants = @plan.grants.filter(grant => grant.pot == at)
    for_rows =
      grants.sum(it => if @plan.charges[it.charge].stage == :shortfall { it.amount } else { 0 })
    (planned, held) = (grants.sum(it => it.amount) - for_rows, for_rows + @hold.beyond_rows[at])
    amounts: List<Int> = [pot.balance, planned, held, pot.balance - planned - held]
    rows.push([pot.name, pot.purpose else "any work"] + amounts.map(amount => pounds(amount)))
  }

  owed = @backlog.pots.sum(pot => pot.owed)
  "Money\n"
    + indented(rows, [:left, :left, :right, :right, :right, :right])
    + if owed > 0 {
      "  Available leaves out {pounds(owed)} that's owed on contracts.\n"
    } else {
      ""
    }
}

// Groups the picks, with the gravest first.
fn Report.by_scaffold(self, picks: [Pick]) -> List<(Size?, List<Pick>)> {
  picks
    .sorted_by(
      pick => (@backlog.jobs[pick.job].finding.gravity(), @backlog.jobs[pick.job].name[..])
    )
    .group_by(pick => pick.scaffold)
    .map((scaffold, group) => (scaffold, group))
}

fn items_of(scaffold: Size?, picks: [Pick]) -> List<Item<Size>> {
  var items = picks.map(pick => Item.repair(pick.job))
  if scaffold is some(at) { items.insert(0, :scaffold(at)) }
  items
}

fn Report.charge_for(self, item: Item<Size>) -> Size {
  @plan.charges.find_where(charge => charge.item == item) else panic("the audit found its charge")
}

fn Report.label(self, item: Item<Size>) -> (Text, Text) {
  match item {
    :scaffold(at) => (@backlog.scaffolds[at].name, @backlog.scaffolds[at].description)
    :repair(at) => (@backlog.jobs[at].name, @backlog.jobs[at].finding.description)
  }
}

fn Report.payers(self, charge: Size) -> Text {
  contract = match @plan.charges[charge].item {
    :scaffold(at) => @backlog.scaffolds[at].contract
    :repair(at) => @backlog.jobs[at].contract
  }

  if contract is some(name) { return "contract {name}" }
  by_pot = @plan.grants.filter(grant => grant.charge == charge).group_by(grant => grant.pot)
  parts =
    by_pot.map((pot, grants) => "{@backlog.pots[pot].name} {pounds(grants.sum(it => it.amount))}")
  if parts.is_empty() { "-" } else { parts.join(" + ") }
}

fn Report.cost_to_reach_alone(self, job: Job) -> Int {
  if job.cheapest_scaffold is some(at) { @backlog.scaffolds[at].cost } else { 0 }
}

fn indented(rows: [List<Text>], alignments: [unicode.Align]) -> Text {
  indent(unicode.format_table(rows, alignments))
}

fn indent(text: Str) -> Text { text.lines().map(line => "  {line}\n").join("") }
