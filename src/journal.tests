import ./testing/samples { day, forgive }

const line = `{"date":"2027-01-02","type":"forgive","loan":"L1","by":"ana","units":4}`

test "blank lines are skipped, but counted" {
  expect read_journal("\n{line}\r\n \n")
    == [Entry { line_number: 2, date: day(1), event: forgive("L1", "ana", 4) }]

  expect read_journal("") == []
}

test "a line that can't be read, or is out of order, is named" {
  (before, after) = each(
    ("2027-01-02", "2027-01-01"),
    ("2027-01-02", "2027-02-30"),
    ("forgive", "forget"),
    (":4", ":0"),
    (":4", ":1.5"),
    (":4", `:4,"units":5`),
    (":4", `:4,"unit":5`),
    (`"by":"ana",`, ""),
    ("}", ""),
  )

  expect read_journal("{line}\n{line.replace(before, after)}") fails BadLine { line_number: 2, .. }
}

test "a misspelled field is reported with just one line number" {
  expect read_journal("\n{line.replace(":4", `:4,"remark":5`)}") fails BadLine {
    line_number: 2,
    reason: "the name at column 72 isn't allowed here",
  }
}

test "a damaged line is read or refused, and never panics" (position: u16, new_byte: u8?) {
  var bytes = copy line.bytes
  index = Int(position) % bytes.size
  if new_byte is some(byte) { bytes[index] = byte } else { bytes.truncate(index) }
  _ = read_journal(bytes.utf8_lossy()) catch bad {
    expect bad.line_number == if index == 0 and new_byte == 10 { 2 } else { 1 }
    []
  }
}
