// The hours that the worker was paid for, from a JSON file.
import error
import json { Json }
import time
import ./hours { Hours }
import ./length { Length }

// The first and last workdays that a payslip is for.
pub data Period { from: time.Date, to: time.Date }

pub Period is Shown {
  fn text(self) -> Text { "{@from} to {@to}" }
}

// What all of a period's payslips add up to.
pub data Payment { period: Period, paid: Hours }

// The payments are in order of date, and no two of them share a day.
pub type Payslips { pub readonly payments: List<Payment> }

// Returns the period that has this workday.
pub fn Payslips.period_of(self, date: time.Date) -> Period? {
  payment = try @payments.get(@payments.partition_point(payment => payment.period.to < date))
  if payment.period.from <= date { payment.period } else { none }
}

data Payslip is Json {
  from: time.Date,
  to: time.Date,
  regular: Figure = Figure { minutes: 0 },
  overtime: Figure = Figure { minutes: 0 },
  double_time: Figure = Figure { minutes: 0 },
} where from <= to, "its \"to\" is before its \"from\""

fn Payslip.period(self) -> Period { Period { from: @from, to: @to } }

fn Payslip.paid(self) -> Hours {
  Hours {
    regular: @regular.minutes,
    overtime: @overtime.minutes,
    double_time: @double_time.minutes,
  }
}

// A name that isn't known is refused, since its hours would silently look unpaid.
pub fn parse(source: [u8]) -> Payslips { add_up(json.decode_strict<List<Payslip>>(source)) }

fn add_up(slips: [Payslip]) -> Payslips {
  var payments = List<Payment>()
  for slip in slips.sorted_by(slip => slip.from) {
    period = slip.period()
    if payments.last()?.period == period {
      payments[payments.size - 1].paid.add(slip.paid())
    } else if payments.last() is some(previous) and period.from <= previous.period.to {
      fail error.other("the periods {previous.period} and {period} share a day")
    } else {
      payments.push(Payment { period, paid: slip.paid() })
    }
  }

  Payslips { payments }
}

const hours_limit = 10_000

// Hours as a payslip writes them, such as 37:30, 7.33 or -4, to the nearest minute.
data Figure { minutes: Int }

Figure is Shown {
  fn text(self) -> Text { "{Length { minutes: @minutes }}" }
}

Figure is FromText {
  misfit =
    "must be text for under 10,000 hours, such as \"37:30\" or \"7.33\", with up to four places"

  // The sign goes on after rounding, so a half goes away from zero.
  fn read(text: Str) -> Figure? {
    unsigned = text.strip_prefix("-") else text
    minutes = try if unsigned.has(':') {
      read_clock_hours(unsigned)
    } else {
      read_decimal_hours(unsigned)
    }

    Figure { minutes: if text.starts_with("-") { -minutes } else { minutes } }
  }
}

fn read_clock_hours(text: Str) -> Int? {
  length = try Length.read(text)
  if length.minutes < hours_limit * 60 { length.minutes } else { none }
}

fn read_decimal_hours(text: Str) -> Int? {
  (whole_digits, after_point) = text.cut('.')
  places = after_point else "0"
  whole = try whole_digits.parse_digits(10)
  if whole >= hours_limit or not (1 <= places.size <= 4) { return none }

  ten_thousandths = try places.pad_end(4, '0').parse_digits(10)
  whole * 60 + (ten_thousandths * 60 + 5_000) / 10_000
}
