// Why a study's sums stay those of its texts' reports.

part of agreement

proof fn one_more_report(before: Tables, after: Tables, reports: [Report], report: Report) {
  require is_sum_of(before.disagreement, before.by_chance, reports),
    adds_report(before, after, report)

  claim is_sum_of(after.disagreement, after.by_chance, reports + [report])
}

spec fn adds_report(before: Tables, after: Tables, report: Report) -> Bool {
  after.disagreement.is_total_of(before.disagreement, report.alignment.disagreement)
    and after.by_chance.is_total_of(before.by_chance, report.by_chance)
}
