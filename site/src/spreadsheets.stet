// The files that the page offers for download.
import browser
import csv
import locale
import ../../share/money { currency }
import ../../src/bills { Bill }
import ../../src/runs { RunOverview }
import ./figures { percent }
import ./pool_shares { percent_of_pool, whole_pool }

pub fn download_bills(bills: [Bill]) {
  var sheet = csv.Writer.for_people(',', [:general, :general, :words, :words, :words, :words])
  sheet.write_row([
    "Run",
    "Recorded",
    "Code",
    "Project",
    "Researcher",
    "Grant",
    "Reads received",
    "Reads billed",
    "Amount ({currency})",
  ])
  for bill in bills {
    day = locale.local_date(bill.recorded_at) else panic("a page knows its time zone")
    sheet.write_row([
      "{bill.run}", "{day}", bill.code, bill.name, bill.researcher, bill.grant, "{bill.received}",
      "{bill.billed}", "{bill.amount}",
    ])
  }

  download("bills.csv", sheet.take_text())
}

// What the technician takes to the bench, to mix the libraries in the right proportions.
pub fn download_pool(run: RunOverview) {
  var sheet = csv.Writer.for_people(',', [:words, :words, :words])
  sheet.write_row([
    "Code",
    "Project",
    "Researcher",
    "Planned reads",
    "Top-up",
    "Share of the pool (%)",
  ])
  (whole, controls) = (whole_pool(run), run.settings.controls else 0)
  for share in run.shares {
    sheet.write_row([
      share.project.code,
      share.project.name else "",
      share.project.researcher else "",
      "{share.planned}",
      "{share.top_up}",
      percent_of_pool(share, whole).to_fixed(3),
    ])
  }

  if controls > 0 {
    sheet.write_row(["Controls", "", "", "{controls}", "0", percent(controls, whole).to_fixed(3)])
  }

  download("run-{run.id.number}-pool.csv", sheet.take_text())
}

// Without the byte-order mark, Excel would garble names that have accents.
fn download(name: Str, text: Str) { Files.download(File(["\u{feff}{text}"], name)) }
