// Joins the files of clicks. A logger that isn't wiped gives its old clicks again in each download.
import ./storms { Click, Source }

// `copies` is how many rows were left out.
pub data Joined { clicks: List<Click>, copies: Size }

// A click, and the number of the file that it came from.
data Row { click: Click, file: Size }

// Rows that tie in time are in the order of their files.
fn rows_in_order(take files: List<List<Click>>) -> List<Row> {
  var rows = List<Row>()
  rows.reserve(files.sum(clicks => clicks.size))
  for file, clicks in take files {
    for click in clicks { rows.push(Row { click, file }) }
  }

  rows.sort_by_int(row => row.click.time.micros())
  rows
}

// A gauge's latest row, how many rows its file has had for that instant, and the most that any has.
data Tally { latest: Row, in_file: Size = 0, most: Size = 0 }

fn without_copies(rows: [Row]) -> List<Click> {
  var clicks = List<Click>(), tallies = Map<Source, Tally>()
  for row in rows {
    edit tally = tallies.get_or_insert(row.click.source, Tally { latest: row })
    if row.click != tally.latest.click { tally.most = 0 }
    if row != tally.latest { tally.in_file = 0 }
    tally.latest = row
    tally.in_file += 1
    if tally.in_file > tally.most {
      tally.most += 1
      clicks.push(row.click)
    }
  }

  clicks
}

pub fn join(take files: List<List<Click>>) -> Joined {
  // One file has no copies, and needn't wait for the sort.
  if files.size == 1 { return Joined { clicks: files.remove(0), copies: 0 } }

  rows = rows_in_order(files)
  clicks = without_copies(rows)
  Joined { copies: rows.size - clicks.size, clicks }
}
