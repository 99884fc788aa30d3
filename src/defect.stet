// One defect's history: what each survey found, and when it was closed.
import json { Json }
import time { Date, Year }
import ./money { Pence }

pub type Priority = urgent | soon | routine

// What one survey said about one defect.
pub data Finding {
  survey: Text,
  date: Date,
  description: Text,
  priority: Priority,
  is_safety: Bool,
  cost: Pence,            // The estimate for the repair alone, without scaffolding.
  scaffolds: List<Text>,  // Any one of these reaches it. With none, it's reached from the ground.
  purposes: List<Text>,   // A gift for any one of these may pay for it.
}

pub fn Finding.is_urgent_safety(self) -> Bool { @is_safety and @priority == :urgent }

// A later finding outranks an earlier one. On the same day, the graver opinion does.
pub fn Finding.rank(self) -> (Date, Int, Bool, Int) { (@date, -Int(@priority), @is_safety, @cost) }

// The same order, spelled out for claims.
pub spec fn Finding.supersedes(self, other: Finding) -> Bool {
  if @date != other.date { return @date > other.date }
  if @priority != other.priority { return @priority == :urgent or other.priority == :routine }
  if @is_safety != other.is_safety { return @is_safety }
  @cost > other.cost
}

pub spec fn Finding.is_danger(self) -> Bool { @priority == :urgent and @is_safety }

// Sorts the gravest first.
pub fn Finding.gravity(self) -> (Int, Bool) { (Int(@priority), not @is_safety) }

pub fn Finding.grade(self) -> Text {
  @priority.name + if @is_safety { " safety" } else { "" }
}

pub data Closure { date: Date, cause: Cause }

pub type Cause = by_hand(reason: Text) | repaired(fund: Text, reference: Text)

// What an adopted plan did about a defect.
pub data Decision {
  year: Year,
  is_funded: Bool,
  survey: Text? = none,  // The survey whose finding the plan went by. Older books don't have it.
}

pub type Defect {
  pub readonly findings: List<Finding>,
  pub readonly closures: List<Closure> = [],
  pub readonly decisions: List<Decision> = [],
} where findings.size > 0

pub Defect is Json

pub fn Defect.new(take finding: Finding) -> Defect {
  claim result.is_open()

  Defect { findings: [finding] }
}

// A defect is open unless it has been closed since it was last found.
pub fn Defect.is_open(self) -> Bool {
  claim result or any closure in @closures {
    every it in @findings { it.date <= closure.date }
  }

  @closures.all(closure => @is_found_after(closure.date))
}

fn Defect.is_found_after(self, date: Date) -> Bool { @findings.any(finding => finding.date > date) }

pub fn Defect.latest(self) -> read Finding {
  claim @findings.has(result) and every finding in @findings { finding.date <= result.date }
  claim every finding in @findings { not finding.supersedes(result) }

  // No warning is lost, except to a later finding or a more pressing one.
  claim every finding in @findings {
    if finding.date == result.date {
      Int(result.priority) <= Int(finding.priority)
        and if finding.is_safety and finding.priority == result.priority { result.is_safety }
    }
  }

  @findings.max_by(finding => finding.rank()) else panic("a defect has a finding")
}

// Returns the finding that was the latest on that day.
pub fn Defect.as_of(self, date: Date) -> Finding? {
  claim match result {
    some(finding) => @findings.has(finding) and @stood_on(date, finding)
    none => every finding in @findings { finding.date > date }
  }

  @findings.filter(finding => finding.date <= date).max_by(finding => finding.rank())
}

// The finding had been made by that day, and hadn't yet been superseded.
pub spec fn Defect.stood_on(self, day: Date, finding: Finding) -> Bool {
  finding.date <= day
    and every other in @findings { other.date > day or not other.supersedes(finding) }
}

// Says whether the defect has stayed open ever since this finding.
pub fn Defect.is_current(self, finding: Finding) -> Bool {
  claim if @findings.has(finding) {
    result == every day: Date { day < finding.date or @is_open_on(day) }
  }

  @closures.all(closure => closure.date < finding.date)
}

// Says whether the defect was open on that day, and has stayed open ever since.
pub fn Defect.is_open_since(self, date: Date) -> Bool {
  claim result == every day: Date { day < date or @is_open_on(day) }
  claim if result { @is_open() }

  @as_of(date) is some(finding) and @is_current(finding)
}

// It had been found by that day, and found again after each closure up to then.
pub spec fn Defect.is_open_on(self, day: Date) -> Bool {
  (any it in @findings { it.date <= day }) and every closure in @closures {
    day < closure.date or any it in @findings { closure.date < it.date and it.date <= day }
  }
}

// If the defect was closed on that day, this returns the date of its latest closure by then.
pub fn Defect.closed_as_of(self, day: Date) -> Date? {
  claim if any it in @findings { it.date <= day } { (result is none) == @is_open_on(day) }
  claim if result is some(closed) {
    (any it in @closures { it.date == closed })
      and closed <= day
      and every it in @closures { it.date <= closed or it.date > day }
  }

  latest = try @closures.filter(it => it.date <= day).max_by(it => it.date)
  if @findings.any(it => latest.date < it.date <= day) { none } else { latest.date }
}

// It has a closure on that day, or at most that many days before.
pub spec fn Defect.has_closure_within(self, days: Int, day: Date) -> Bool {
  any it in @closures {
    it.date <= day and day.day_number() - it.date.day_number() <= days
  }
}

pub fn Defect.finding_in(self, survey: Str) -> read Finding? {
  @findings.first_where(finding => finding.survey == survey)
}

// Adds a finding, or replaces the one from the same survey.
pub fn Defect.record(edit self, take finding: Finding) {
  // Finding a defect again never closes it.
  claim if (old self).is_open() and (old self).finding_in((old finding).survey) is none {
    @is_open()
  }

  // The rest of its history is kept.
  claim every it in old @findings { it.survey == (old finding).survey or @findings.has(it) }
  claim @closures == old @closures and @decisions == old @decisions

  if @findings.find_where(earlier => earlier.survey == finding.survey) is some(at) {
    @findings[at] = finding
  } else {
    @findings.push(finding)
  }
}

// A closure that's older than the latest finding is only history, and leaves the defect open.
pub fn Defect.close(edit self, take closure: Closure) { @closures.push(closure) }

// Returns false if it's closed already, or was found after the closure's date.
pub fn Defect.close_if_gone(edit self, closure: Closure) -> Bool {
  claim if every it in old @findings { it.date <= closure.date } {
    not @is_open() and result == (old self).is_open()
  } else {
    not result
  }

  claim result or identical(self, old self)

  if not @is_open() or @is_found_after(closure.date) { return false }
  @close(closure)
  true
}

pub fn Defect.withdraw_closure(edit self, cause: Cause) {
  @closures.retain(closure => closure.cause != cause)
}

// Does nothing if that closure has been taken back.
pub fn Defect.redate_closure(edit self, cause: Cause, date: Date) {
  claim every closure in @closures {
    any it in old @closures { it.cause == closure.cause }
  }

  @closures = @closures.map(it => if it.cause == cause { Closure { date, cause } } else { it })
}

// Takes back the closures that keep it closed.
pub fn Defect.reopen(edit self) {
  claim @is_open()

  @closures = @closures.filter(closure => @is_found_after(closure.date))
}

// Replaces any decision for the same year.
pub fn Defect.decide(edit self, year: Year, is_funded: Bool) {
  claim @decisions.count(it => it.year == year) == 1
  claim @decisions.has(Decision { year, is_funded, survey: @latest().survey })
  claim @decisions.filter(it => it.year != year) == (old @decisions).filter(it => it.year != year)
  claim @findings == old @findings and @closures == old @closures

  @decisions.retain(it => it.year != year)
  @decisions.push(Decision { year, is_funded, survey: @latest().survey })
}

// Counts the plans before that year which the defect has outlasted since it was last closed. That
// includes a plan that funded it, since the work wasn't done.
pub fn Defect.times_put_off_before(self, year: Int) -> Size {
  claim result == @decisions.count(it => it.year < year and @has_outlasted(it))

  @decisions.count(it => it.year < year and @is_since_last_closure(it))
}

// The same as things stand in that year, when a plan that leaves it out has put it off already.
pub fn Defect.times_put_off_by(self, year: Int) -> Size {
  claim result
    == @decisions.count(it => not it.is_funded and @has_outlasted(it))
      + @decisions.count(it => it.is_funded and it.year < year and @has_outlasted(it))

  @decisions.count(it => (it.year < year or not it.is_funded) and @is_since_last_closure(it))
}

// It has been open on every day since the finding that the plan went by.
pub spec fn Defect.has_outlasted(self, decision: Decision) -> Bool {
  if decision.survey is some(survey)
      and @findings.first_where(it => it.survey == survey) is some(finding) {
    every day: Date { day < finding.date or @is_open_on(day) }
  } else {
    every closure in @closures { closure.date.year < decision.year }
  }
}

fn Defect.is_since_last_closure(self, decision: Decision) -> Bool {
  claim result == @has_outlasted(decision)

  if decision.survey is some(survey) and @finding_in(survey) is some(finding) {
    return @is_current(finding)
  }

  // The year alone can't say which came first, so this is only a guess.
  @closures.all(closure => closure.date.year < decision.year)
}
