import time

fn day(number: Int, regular: Int, overtime: Int = 0) -> Day {
  Day {
    date: time.Date.of(2026, 12, number) else panic("that isn't a date"),
    tally: Tally { hours: Hours { regular, overtime }, before_edits: 60, questions: 1 },
  }
}

fn numbers(expected: Expected) -> List<Int> { expected.days.map(each => each.date.day) }

const three_periods: Str = """
  [
    \{"from": "2026-12-10", "to": "2026-12-15", "regular": "0:30", "double_time": "-0:01"},
    \{"from": "2026-12-03", "to": "2026-12-05", "regular": "0:15"},
    \{"from": "2026-12-16", "to": "2026-12-16", "overtime": "0:07"}
  ]
  """

test "a workday goes under the period that has it, from its first day to its last" {
  worked = [2, 3, 5, 6, 9, 10, 12, 15, 16, 17].map(number => day(number, 1))
  compared = compare(worked, payslips.parse(three_periods))
  expect compared.balances.map(each => numbers(each.expected)) == [[3, 5], [10, 12, 15], [16]]
  expect numbers(compared.on_no_payslip) == [2, 6, 9, 17]
}

test "short is expected less paid in each category, and leaves out what's on no payslip" {
  compared = compare([day(3, 10, 2), day(4, 10, 3), day(7, 500)], payslips.parse(three_periods))
  expect compared.balances[0].expected.total
    == Tally { hours: Hours { regular: 20, overtime: 5 }, before_edits: 120, questions: 2 }
  expect compared.balances.map(each => each.short) == [
    Hours { regular: 5, overtime: 5 },
    Hours { regular: -30, double_time: 1 },
    Hours { overtime: -7 },
  ]
  expect compared.short == Hours { regular: -25, overtime: -2, double_time: 1 }
  expect compared.on_no_payslip.total == day(7, 500).tally
}
