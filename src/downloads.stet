// Joins the files of clicks. A logger that isn't wiped gives its old clicks again in each download.
import ./clicks { Click, occurrences }
import ./plot { GaugeId }

// `copies` is how many rows were dropped, because another file has them.
pub data Joined { clicks: List<Click>, copies: Size }

// A click, and the number of the file that it came from.
data Row { click: Click, file: Size }

spec fn times_in(file: Int, click: Click, rows: [Row]) -> Int {
  rows.count(row => row.file == file and row.click == click)
}

// Rows that tie in time are in the order of their files.
spec fn are_in_order(rows: [Row]) -> Bool {
  every j in 0..rows.size {
    every i in 0..j {
      rows[i].click.time < rows[j].click.time
        or (rows[i].click.time == rows[j].click.time and rows[i].file <= rows[j].file)
    }
  }
}

spec fn are_rows_of(rows: [Row], files: [List<Click>]) -> Bool {
  rows.size == files.sum(clicks => clicks.size)
    and (every row in rows { row.file < files.size })
    and every file, clicks in files {
      every click: Click { times_in(file, click, rows) == occurrences(click, clicks) }
    }
}

fn rows_in_order(take files: List<List<Click>>) -> List<Row> {
  claim are_rows_of(result, old files) and are_in_order(result)

  var rows = List<Row>()
  rows.reserve(files.sum(clicks => clicks.size))
  for file, clicks in take files {
    invariant every j in 0..rows.size {
      every i in 0..j { rows[i].file <= rows[j].file }
    }

    spec earlier = rows
    for at, click in clicks {
      invariant rows == earlier + clicks[..at].map(each => Row { click: each, file })

      rows.push(Row { click, file })
    }
  }

  rows.sort_by_int(row => row.click.time.micros())  // It's stable, so ties stay in file order.
  rows
}

// A gauge's latest row, how many rows its file has had for that instant, and the most that any has.
data Tally { latest: Row, in_file: Size = 0, most: Size = 0 }

spec fn are_most_of(clicks: [Click], rows: [Row]) -> Bool {
  every click: Click {
    (every file: Int { times_in(file, click, rows) <= occurrences(click, clicks) })
      and (occurrences(click, clicks) == 0 or any row in rows {
        times_in(row.file, click, rows) == occurrences(click, clicks)
      })
  }
}

fn without_copies(rows: [Row]) -> List<Click> {
  proved require are_in_order(rows)
  claim are_most_of(result, rows)

  var clicks = List<Click>(), tallies = Map<GaugeId, Tally>()
  for at, row in rows {
    invariant are_most_of(clicks, rows[..at])
    invariant every gauge, tally in tallies {
      tally.latest.click.gauge == gauge
        and rows[..at].has(tally.latest)
        and tally.in_file == times_in(tally.latest.file, tally.latest.click, rows[..at])
        and tally.most == occurrences(tally.latest.click, clicks)
    }

    invariant every done in rows[..at] {
      tallies.get(done.click.gauge) is some(tally)
        and (done.click.time < tally.latest.click.time
          or (done.click.time == tally.latest.click.time and done.file <= tally.latest.file))
    }

    // A row or a click that isn't its gauge's latest hasn't been seen before.
    spec latest = tallies.get(row.click.gauge)?.latest
    prove if latest != row { times_in(row.file, row.click, rows[..at]) == 0 }
    prove if latest?.click != row.click { occurrences(row.click, clicks) == 0 }

    edit tally = tallies.get_or_insert(row.click.gauge, Tally { latest: row })
    if row.click != tally.latest.click { tally.most = 0 }
    if row != tally.latest { tally.in_file = 0 }
    tally.latest = row
    tally.in_file += 1
    if tally.in_file > tally.most {
      tally.most += 1
      clicks.push(row.click)
    }
  }

  clicks
}

pub fn join(take files: List<List<Click>>) -> Joined {
  // For each gauge and instant, there are as many clicks as the most rows that any one file has.
  claim every click: Click {
    (every file in old files {
      occurrences(click, file) <= occurrences(click, result.clicks)
    })
      and (occurrences(click, result.clicks) == 0 or any file in old files {
        occurrences(click, file) == occurrences(click, result.clicks)
      })
  }

  // Every other row is counted as a copy.
  claim result.clicks.size + result.copies == (old files).sum(file => file.size)

  // One file has no copies, and needn't wait for the sort.
  if files.size == 1 { return Joined { clicks: files.remove(0), copies: 0 } }

  rows = rows_in_order(files)
  clicks = without_copies(rows)
  Joined { copies: rows.size - clicks.size, clicks }
}
