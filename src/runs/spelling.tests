// Runs of the command on logs that are oddly spelled, or cut short.
import server/scenarios { run_command, write_file }
import ../main { refusal, refusal_of, results_of, with_files }
import ./arms { plain_arm }

test "columns are read in any order and case, among notes, spaces and blank lines" with scenarios {
  log = "Home, Note ,COUNT,joint,time\r\n1,\"homed, slowly\",50,arm,0\r\n1,, 48 ,arm,1\r\n\r\n"
    + "1,,48,arm,100\r\n,,90,arm,101\r\n1,,53,arm,102\r\n"
  rows = """
    time,joint,ticks,slack,position,unit,status,event
    0,arm,0,,0.000000,deg,certain,home
    1,arm,-2,,-2.000000,deg,certain,
    100,arm,-2,,-2.000000,deg,certain,ambiguous gap then home
    101,arm,40,,40.000000,deg,certain,
    102,arm,0,,0.000000,deg,certain,home

    """
  results = results_of(plain_arm, log)
  expect results.rows == rows
  expect results.has_entry("102 s (line 7): home, gained 3 ticks (3.000000 deg) since 100 s")
}

test "a log that has been through pandas, a spreadsheet and Windows is read" with scenarios {
  log = "time,joint,count,home\r\r\n0,arm,200.0,1.0\r\r\n,,,\r\r\n1,arm,240.00,0.0\r\r\n"
    + "1.5,arm,,\r\r\n2,arm,203.0,1"
  rows = """
    time,joint,ticks,slack,position,unit,status,event
    0,arm,0,,0.000000,deg,certain,home
    1,arm,40,,40.000000,deg,certain,
    1.5,arm,40,,40.000000,deg,held,no count
    2,arm,0,,0.000000,deg,certain,home

    """
  results = results_of(plain_arm, log)
  expect results.rows == rows
  expect results.has_entry("2 s (line 6): home, gained 3 ticks (3.000000 deg) since 0 s")
}

test "a count with a fraction is refused" with scenarios {
  expect refusal_of(plain_arm, "time,joint,count,home\n0,arm,200.0,1\n1,arm,240.5,0\n")
    == refusal(1, "log:3: the count `240.5` isn't a signed 64-bit whole number")
}

test "ditto marks are refused, and take no row with them" with scenarios {
  log = """
    time,joint,count,home,note
    0,arm,0,1,"ok, homed"
    0.5,arm,30,0,"
    1,arm,10,1,"
    1.5,arm,30,0,

    """
  expect refusal_of(plain_arm, log) == refusal(1, "log:3: a quote isn't closed")
}

test "a quote that the header leaves open is refused" with scenarios {
  expect refusal_of(plain_arm, "\ntime,joint,count,home,\"note\n0,arm,0,1,\"\n1,arm,9,0,\n")
    == refusal(1, "log:2: a quote isn't closed")
}

const cut_short = "this row has no line ending, so it may be cut short"

test "a last count that may be cut short is refused" with scenarios {
  expect refusal_of(plain_arm, "time,joint,home,count\n0,arm,1,200\n1,arm,0,240\n2,arm,0,24")
    == refusal(1, "log:4: {cut_short}")
}

// Each of these times, names and counts is still a valid one if it loses its last byte.
const uncut_logs: List<Text> = [
  "time,joint,home,count\n0.25,arm2,1,200\n1.25,arm2,0,245\n",
  "count,time,home,Joint\r\n200,0.25,1,arm2\r\n245,1.25,0,arm2\r\n",
  "joint,note,count,home, time\narm2,,200,1,0.25\narm2,\"90°\",245,0,1.25\n",
]

test "a log that's cut at any byte gives no row that the whole log doesn't" with scenarios {
  log = uncut_logs[each(0..uncut_logs.size)]
  with_files("{plain_arm}\n{plain_arm.replace("arm", "arm2")}", log, () => {
    rows = run_command("robot log").stdout
    expect rows.count("\n") == 3
    for size in 0..log.size {
      write_file("cut", log.bytes[..size])
      expect rows.starts_with(run_command("robot cut").stdout)
    }
  })
}

test "a row that's cut at any byte is refused as cut short, whatever else is wrong with it"
    with scenarios {
  log = uncut_logs[each(0..uncut_logs.size)]
  with_files("{plain_arm}\n{plain_arm.replace("arm", "arm2")}", log, () => {
    for size in log.find_or_end('\n') + 1..log.size {
      kept = log.bytes[..size]
      write_file("cut", kept)
      outcome = run_command("robot cut --out out")
      line = 1 + kept.count(byte => byte == '\n')
      if kept.ends_with("\n") {
        expect outcome.exit_code == 0
      } else {
        expect outcome == refusal(1, "cut:{line}: {cut_short}")
      }
    }
  })
}
