// Sets each period's payslips beside the hours that were expected in it.
import ./days { Day, Tally }
import ./hours { Hours }
import ./pay { Category }
import ./payslips { Payment, Payslips, Period }

// Some workdays, and what they add up to.
pub data Expected { days: List<Day>, total: Tally }

// `short` is negative where the worker was overpaid.
pub data Balance { period: Period, expected: Expected, paid: Hours, short: Hours }

// `short` is for all of the periods, and leaves out the workdays that are on no payslip.
pub data Comparison { balances: List<Balance>, short: Hours, on_no_payslip: Expected }

pub fn compare(worked: [Day], slips: Payslips) -> Comparison {
  claim result.balances.size == slips.payments.size
  claim every at, balance in result.balances { is_balance_of(slips.payments[at], balance, worked) }
  claim result.on_no_payslip.days == worked.filter(day => not is_covered(day, slips))
  claim adds_up(result.on_no_payslip)
  claim every category: Category {
    result.short.minutes_in(category)
      == result.balances.sum(balance => balance.short.minutes_in(category))
  }

  // No workday is left out, or shown twice.
  claim every day in worked {
    result.balances.count(balance => balance.expected.days.has(day))
      == if result.on_no_payslip.days.has(day) { 0 } else { 1 }
  }

  by_period = worked.group_by(day => slips.period_of(day.date))

  var balances = List<Balance>(), all_short = Hours {}
  for done, payment in slips.payments {
    invariant balances.size == done
    invariant every at, balance in balances { is_balance_of(slips.payments[at], balance, worked) }

    expected = add_up(by_period.get(payment.period) else [])
    short = expected.total.hours.less(payment.paid)
    balances.push(Balance { period: payment.period, expected, paid: payment.paid, short })
    all_short.add(short)
  }

  Comparison { balances, short: all_short, on_no_payslip: add_up(by_period.get(none) else []) }
}

spec fn is_balance_of(payment: Payment, balance: Balance, worked: [Day]) -> Bool {
  balance.period == payment.period
    and balance.paid == payment.paid
    and balance.expected.days == worked.filter(day => payment.period.has(day.date))
    and adds_up(balance.expected)
    and every category: Category {
      balance.short.minutes_in(category)
        == balance.expected.total.hours.minutes_in(category) - payment.paid.minutes_in(category)
    }
}

spec fn is_covered(day: Day, slips: Payslips) -> Bool {
  any payment in slips.payments { payment.period.has(day.date) }
}

spec fn adds_up(expected: Expected) -> Bool {
  every category: Category {
    expected.total.hours.minutes_in(category)
      == expected.days.sum(day => day.tally.hours.minutes_in(category))
  }
}

fn add_up(listed: [Day]) -> Expected {
  claim result.days == listed and adds_up(result)

  var total = Tally {}
  for day in listed { total.add(day.tally) }
  Expected { days: listed, total }
}
