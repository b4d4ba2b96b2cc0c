// Why each period's running total is that of its payslips so far.
part of payslips

proof fn one_more_payslip(slips: [Payslip], done: Int) {
  require 0 <= done < slips.size
  claim every period: Period {
    every category: Category {
      more = if is_for(slips[done], period) { written_under(category, slips[done]) } else { 0 }
      paid_for(period, category, slips[..done + 1])
        == paid_for(period, category, slips[..done]) + more
    }
  }
}

proof fn paid_nothing_yet(payments: [Payment], slips: [Payslip], period: Period) {
  require accounts_for(payments, slips)
  claim payments.any(payment => payment.period == period)
    or every category: Category { paid_for(period, category, slips) == 0 }
}
