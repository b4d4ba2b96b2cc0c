// The hours that the worker was paid for, from a JSON file.
part proofs/payslips

import error
import json { Json }
import time
import ./hours { Hours }
import ./length { Length }
import ./pay { Category }

// The first and last workdays that a payslip is for.
pub data Period { from: time.Date, to: time.Date }

pub Period is Shown {
  fn text(self) -> Text { "{@from} to {@to}" }
}

pub spec fn Period.has(self, date: time.Date) -> Bool { @from <= date and date <= @to }

// What all of a period's payslips add up to.
pub data Payment { period: Period, paid: Hours }

pub type Payslips { pub readonly payments: List<Payment> }
  claim are_in_order(@payments)

// The periods are in order of date, and no two of them share a day.
pub spec fn are_in_order(payments: [Payment]) -> Bool {
  every at, payment in payments {
    payment.period.from <= payment.period.to
      and every earlier in payments[..at] { earlier.period.to < payment.period.from }
  }
}

// Returns the period that has this workday.
pub fn Payslips.period_of(self, date: time.Date) -> Period? {
  claim every payment in @payments { (result == payment.period) == payment.period.has(date) }
  claim (result is none) == every payment in @payments { not payment.period.has(date) }

  payment = try @payments.get(@payments.partition_point(payment => payment.period.to < date))
  if payment.period.from <= date { payment.period } else { none }
}

data Payslip is Json {
  from: time.Date,
  to: time.Date,
  regular: Figure = Figure { minutes: 0 },
  overtime: Figure = Figure { minutes: 0 },
  double_time: Figure = Figure { minutes: 0 },
} where from <= to, "its \"to\" is before its \"from\""

fn Payslip.period(self) -> Period { Period { from: @from, to: @to } }

fn Payslip.paid(self) -> Hours {
  Hours {
    regular: @regular.minutes,
    overtime: @overtime.minutes,
    double_time: @double_time.minutes,
  }
}

// A name that isn't known is refused, since its hours would silently look unpaid.
pub fn parse(source: [u8]) -> Payslips {
  claim if succeeds {
    last json.decode_strict<List<Payslip>> returned written
      and accounts_for(result.payments, written)
  }

  claim if last json.decode_strict<List<Payslip>> returned written { fails == has_clash(written) }

  add_up(json.decode_strict<List<Payslip>>(source))
}

// The periods are just those of the payslips, and each has the hours of its own and of no others.
spec fn accounts_for(payments: [Payment], slips: [Payslip]) -> Bool {
  (every slip in slips {
    any payment in payments { is_for(slip, payment.period) }
  })
    and (every payment in payments {
      any slip in slips { is_for(slip, payment.period) }
    })
    and every payment in payments {
      every category: Category {
        payment.paid.minutes_in(category) == paid_for(payment.period, category, slips)
      }
    }
}

spec fn is_for(slip: Payslip, period: Period) -> Bool {
  slip.from == period.from and slip.to == period.to
}

spec fn paid_for(period: Period, category: Category, slips: [Payslip]) -> Int {
  slips.sum(slip => if is_for(slip, period) { written_under(category, slip) } else { 0 })
}

spec fn written_under(category: Category, slip: Payslip) -> Int {
  match category {
    :regular => slip.regular.minutes
    :overtime => slip.overtime.minutes
    :double_time => slip.double_time.minutes
  }
}

// Two of the periods differ, but share a day.
spec fn has_clash(slips: [Payslip]) -> Bool {
  any one in slips {
    any other in slips {
      (one.from != other.from or one.to != other.to)
        and one.from <= other.to
        and other.from <= one.to
    }
  }
}

fn add_up(slips: [Payslip]) -> Payslips {
  claim if succeeds { accounts_for(result.payments, slips) }
  claim fails == has_clash(slips)

  in_order = slips.sorted_by(slip => slip.from)
  var payments = List<Payment>()
  for done, slip in in_order {
    invariant are_in_order(payments)
    invariant accounts_for(payments, in_order[..done])

    period = slip.period()
    proof one_more_payslip(in_order, done)
    proof paid_nothing_yet(payments, in_order[..done], period)
    if payments.last()?.period == period {
      payments[payments.size - 1].paid.add(slip.paid())
    } else if payments.last() is some(previous) and period.from <= previous.period.to {
      fail error.other("the periods {previous.period} and {period} share a day")
    } else {
      payments.push(Payment { period, paid: slip.paid() })
    }
  }

  Payslips { payments }
}

const hours_limit = 10_000

// Hours as a payslip writes them, such as 37:30, 7.33 or -4, to the nearest minute.
data Figure { minutes: Int }

Figure is Shown {
  fn text(self) -> Text { "{Length { minutes: @minutes }}" }
}

Figure is FromText {
  misfit =
    "must be text for under 10,000 hours, such as \"37:30\" or \"7.33\", with up to four places"

  // The sign goes on after rounding, so a half goes away from zero.
  fn read(text: Str) -> Figure? {
    unsigned = text.strip_prefix("-") else text
    minutes = try if unsigned.has(':') {
      read_clock_hours(unsigned)
    } else {
      read_decimal_hours(unsigned)
    }

    Figure { minutes: if text.starts_with("-") { -minutes } else { minutes } }
  }
}

fn read_clock_hours(text: Str) -> Int? {
  length = try Length.read(text)
  if length.minutes < hours_limit * 60 { length.minutes } else { none }
}

fn read_decimal_hours(text: Str) -> Int? {
  (whole_digits, after_point) = text.cut('.')
  places = after_point else "0"
  whole = try whole_digits.parse_digits(10)
  if whole >= hours_limit or not (1 <= places.size <= 4) { return none }

  ten_thousandths = try places.pad_end(4, '0').parse_digits(10)
  whole * 60 + (ten_thousandths * 60 + 5_000) / 10_000
}
