import ./helpers { collector_of }

// Returns a word for each entry, and then the findings.
fn outline(lines: [Str]) -> (Text, List<Text>) {
  var findings = List<Finding>()
  words = collector_of(lines)
    .into_journals(edit findings)
    .flat_map(journal => journal.entries)
    .map(each => if each.event is :lost(_) { "({each.id})" } else { "{each.id}" })
  (words.join(" "), findings.map(finding => "{finding.line}: {finding.issue.message()}"))
}

test "lines go by register and number, whatever the clock said" {
  expect outline([
    "2027-01-08T09:00:00 R2 5 BEGIN",
    "2027-01-08T08:00:00 R1 10 END",
    "2027-01-08T09:00:00 R1 9 BEGIN",
  ]) == ("R1#9 R1#10 R2#5", [])
}

test "a line that's given twice counts once" {
  line = "2027-01-08T09:00:00 R1 1 PAY cash 1.00"
  expect outline([line, line]) == ("R1#1", [])
}

test "copies that differ only in a reason, or after TRAINING, count once" {
  line = "2027-01-08T09:00:00 R1 1 {each("PAIDIN 1.00", "PAIDOUT 1.00", "TRAINING")}"
  expect outline(["{line} stamps", "{line} window cleaner"]) == ("R1#1", [])
}

test "a line whose copies differ is lost" {
  one = "2027-01-08T09:00:00 R1 1 PAY cash 1.00"
  two = each("2027-01-08T09:00:00 R1 1 PAY cash 2.00", "2027-01-09T09:00:00 R1 1 PAY cash 1.00")
  expect outline([one, two, one])
    == ("(R1#1)", ["R1#1: different lines have this number, so none of them was used"])
}

test "a gap in the numbers is marked, however large" {
  expect outline([
    "2027-01-08T09:00:00 R1 0 BEGIN",
    "2027-01-08T09:00:00 R1 2 END",
    "2027-01-08T09:00:00 R1 9223372036854775807 BEGIN",
  ])
    == (
      "R1#0 (R1#1) R1#2 (R1#3) R1#9223372036854775807",
      [
        "R1#1: 1 line is missing or unreadable here",
        "R1#3: 9,223,372,036,854,775,804 lines are missing or unreadable here",
      ],
    )
}

test "blank lines and comments are skipped, and other lines are reported" {
  expect collector_of(["", "  # a comment", "2027-01-08T09:0"]).unreadable
    == [UnreadableLine { file: "test.log", line_number: 3, reason: :too_short }]
}

test "a description needn't be UTF-8" {
  var collector = Collector()
  line = concat(["2027-01-08T09:00:00 R1 1 SCAN 1 1.00 Caf", [u8(0xe9)]])
  collector.add_line("test.log", 1, line, has_ending: true)
  expect collector.unreadable.is_empty()
}
