// Sets each period's payslips beside the hours that were expected in it.
import ./days { Day, Tally }
import ./hours { Hours }
import ./payslips { Payslips, Period }

// Some workdays, and what they add up to.
pub data Expected { days: List<Day>, total: Tally }

// `short` is negative where the worker was overpaid.
pub data Balance { period: Period, expected: Expected, paid: Hours, short: Hours }

// `short` is for all of the periods, and leaves out the workdays that are on no payslip.
pub data Comparison { balances: List<Balance>, short: Hours, on_no_payslip: Expected }

pub fn compare(worked: [Day], slips: Payslips) -> Comparison {
  by_period = worked.group_by(day => slips.period_of(day.date))

  var balances = List<Balance>(), all_short = Hours {}
  for payment in slips.payments {
    expected = add_up(by_period.get(payment.period) else [])
    short = expected.total.hours.less(payment.paid)
    balances.push(Balance { period: payment.period, expected, paid: payment.paid, short })
    all_short.add(short)
  }

  Comparison { balances, short: all_short, on_no_payslip: add_up(by_period.get(none) else []) }
}

fn add_up(listed: [Day]) -> Expected {
  var total = Tally {}
  for day in listed { total.add(day.tally) }
  Expected { days: listed, total }
}
