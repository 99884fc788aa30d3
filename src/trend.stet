// How quickly a defect is worsening, as the yearly rise in the cost of its repair.
import ./defect { Defect, Finding }
import ./money { Pence }

// What's assumed of a defect that hasn't been watched for a year.
const assumed_percent = 5

pub data Trend { yearly: Pence, is_measured: Bool }

// Compares the latest finding with the last one that's at least a year older. A shorter gap would
// turn a second opinion into a steep rise, and a longer one would hide decay that's speeding up.
pub fn trend_of(defect: Defect) -> Trend {
  claim result.is_measured == any finding in defect.findings { is_baseline(defect, finding) }
  claim if result.is_measured {
    any baseline in defect.findings {
      is_baseline(defect, baseline)
        and (every other in defect.findings {
          not is_baseline(defect, other) or not other.supersedes(baseline)
        })
        and is_rise(
          result.yearly,
          baseline.cost,
          defect.latest().cost,
          months_apart(baseline, defect.latest()),
        )
    }
  } else {
    result.yearly * 100 >= defect.latest().cost * 5
  }

  latest = defect.latest()
  findings = defect.findings.filter(finding => defect.is_current(finding))
  older = findings.filter(finding => months_between(finding, latest) >= 12)
  if older.max_by(finding => finding.rank()) is some(baseline) {
    yearly = yearly_rise(baseline.cost, latest.cost, months_between(baseline, latest))
    prove defect.findings.has(baseline) and is_baseline(defect, baseline)
    prove every other in defect.findings { not is_baseline(defect, other) or older.has(other) }
    prove is_rise(yearly, baseline.cost, latest.cost, months_apart(baseline, latest))
    return Trend { yearly, is_measured: true }
  }

  first_day = findings.map(finding => finding.date).min() else latest.date
  first = defect.as_of(first_day) else panic("it was found on that day")
  rise_so_far = if first.date < latest.date { yearly_rise(first.cost, latest.cost, 12) } else { 0 }
  assumed = (latest.cost * assumed_percent).ceil_div(100).round_up(100)
  Trend { yearly: max(assumed, rise_so_far), is_measured: false }
}

// The finding is at least a year older than the latest, and the defect hasn't been closed since.
spec fn is_baseline(defect: Defect, finding: Finding) -> Bool {
  months_apart(finding, defect.latest()) >= 12
    and every closure in defect.closures { closure.date < finding.date }
}

spec fn months_apart(earlier: Finding, later: Finding) -> Int {
  (later.date.year - earlier.date.year) * 12 + later.date.month - earlier.date.month
}

// It's the straight-line rise in a year, rounded up to a whole pound, or 0 if there's none.
spec fn is_rise(yearly: Int, from: Int, to: Int, months: Int) -> Bool {
  if to <= from { return yearly == 0 }
  yearly % 100 == 0 and (yearly - 100) * months < (to - from) * 12 <= yearly * months
}

fn months_between(earlier: Finding, later: Finding) -> Int {
  claim result == months_apart(earlier, later)

  earlier.date.year_month().months_until(later.date.year_month())
}

// Rounds up to a whole pound.
fn yearly_rise(from: Pence, to: Pence, months: Int) -> Pence {
  require months >= 12

  // Any rise is noticed, and a lower estimate doesn't make waiting look like a saving.
  claim (result > 0) == (to > from)
  claim if to > from {
    result % 100 == 0 and (result - 100) * months < (to - from) * 12 <= result * months
  }

  if to <= from { return 0 }
  ((to - from) * 12).ceil_div(months * 100) * 100
}

pub fn Trend.describe(self) -> Text {
  money.pounds(@yearly) + if @is_measured { "" } else { "?" }
}

// Explains the mark that `describe` puts on an assumed trend, if there's one among these.
pub fn legend(trends: [Trend]) -> Text {
  if trends.all(it => it.is_measured) { return "" }
  "? is assumed, since the defect hasn't been watched for a year.\n"
}
