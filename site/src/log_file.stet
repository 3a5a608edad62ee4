// An engine's log, pay and payments as a CSV file, for an owner's accounts or the railway's.
import csv
import ../../share/pay
import ../../share/railway
import ../../share/wording
import ../../src/overview { HirePage }

pub fn name(page: HirePage) -> Text { "{page.hire.plate.name}, {page.season.details.name}.csv" }

pub fn text(page: HirePage) -> Text {
  (hire, due) = (page.hire, page.hire.due)
  var sheet = csv.Writer.for_people(',', [:general, :words, :words, :words])
  sheet.write_row(["Date", "Entry", "Duty", "Note", "Amount ({railway.currency_sign})"])
  for day in hire.days {
    fee: Text = if day.status is :worked { "{hire.terms.daily_fee}" } else { "" }
    sheet.write_row(["{day.date}", day.status.label, day.duty, day.note, fee])
  }

  shortfall = "{wording.days(due.top_up_days)} short of the {due.guaranteed_days} guaranteed"
  sheet.write_row(["", "Guarantee top-up", "", shortfall, "{due.top_up}"])
  total_label = if page.season.closed_on is none { "Total so far" } else { "Final total" }
  sheet.write_row(["", total_label, "", "", "{due.total}"])

  for payment in page.payments {
    if payment.voiding is not none { continue }
    amount = pay.counted(payment.kind, payment.amount, false)
    sheet.write_row(["{payment.date}", payment.kind.label, "", payment.reference, "{amount}"])
  }

  sheet.write_row(["", "Paid", "", "", "{hire.balance.paid}"])
  (standing, difference) = wording.standing(hire.balance)
  payable = "{wording.money(hire.balance.payable)} is payable"
  sheet.write_row(["", standing, "", payable, "{difference}"])

  // Excel needs this mark to read the file as UTF-8.
  "\u{feff}{sheet.take_text()}"
}
