import ./helpers { on }

const complete = """
  # A comment, and then a blank line.

  Minimum  Owed: 100.5  # Act s. 3
  overdue for: 30 days
  partial payment: restarts notices
  notice 1: Late notice, by mail, wait 1 business day
  notice 2: Lien notice, wait 14 days ending on a business day
  closed weekdays: Saturday, sunday
  holidays 2027: 01-01, 12-25
  holidays 2028: none
  """

fn problems(text: Str) -> List<Problem> {
  _ = parse(text) catch e { return e.problems }
  []
}

test "every kind of rule is read, with the line that gives it" {
  rules = parse(each(Text(complete), "\u{feff}{complete.replace("\n", "\r\n")}"))
  expect rules.minimum == 100.50
  expect rules.sources.minimum == Source { line: 3, text: "Minimum  Owed: 100.5  # Act s. 3" }
  expect rules.overdue == Wait { days: 30, counting: :every_day }
  expect rules.partial_payment == :restarts_notices
  expect rules.notices.map(notice => notice.name.written) == ["Late notice, by mail", "Lien notice"]
  expect rules.notices[0].wait == Wait { days: 1, counting: :business_days }
  expect rules.notices[1].wait == Wait { days: 14, counting: :ending_on_business_day }
  expect rules.calendar == Calendar {
    closed_weekdays: [:saturday, :sunday],
    holidays: Set.of([on("2027-01-01"), on("2027-12-25")]),
    listed_years: Set.of([2027, 2028]),
  }
}

test "a jurisdiction can say that it's never closed" {
  text = complete.cut_text("closed weekdays").0 + "closed weekdays: none\nholidays: none"
  expect parse(text).calendar
    == Calendar { closed_weekdays: [], holidays: Set(), listed_years: none }
}

test "no rule has a default" {
  (start, name) = each(
    ("Minimum", "minimum owed"),
    ("overdue", "overdue for"),
    ("partial", "partial payment"),
    ("notice", "notice 1"),
    ("closed", "closed weekdays"),
    ("holidays", "holidays"),
  )
  text = complete.lines().filter(line => not line.starts_with(start)).join("\n")
  expect problems(text) == [Problem { line: none, message: "no rule for \"{name}\"" }]
  expect problems("").size == 6
}

test "a line that's wrong or repeated spoils the file" {
  (line, message) = each(
    ("minimum owed 5", "expected RULE: VALUE"),
    ("grace period: 5 days", "there's no rule called \"grace period\""),
    ("minimum owed: 5", given_twice),
    ("overdue for: 5 days", given_twice),
    ("holidays 2027: 07-04", given_twice),
    ("holidays: none", given_twice),
    ("holidays: 07-04", holidays_layout),
    ("holidays 29: 07-04", holidays_layout),
    ("holidays 2029: 02-29", "\"02-29\" isn't a day of 2029, written as MM-DD"),
    ("holidays 2029:", "\"\" isn't a day of 2029, written as MM-DD"),
    ("notice 4: Sale notice, wait 5 days", "expected notice 3 next"),
    ("notice 3: Sale notice", notice_layout),
    ("notice 3: Sale notice, 5 days", notice_layout),
    ("notice 3: , wait 5 days", notice_layout),
    ("notice 3: LIEN NOTICE, wait 5 days", "an earlier notice has the same name"),
  )
  expect problems("{complete}\n{line}") == [Problem { line: 11, message }]
}

test "a value that's unclear isn't guessed at" {
  line = each(
    "minimum owed: 0",
    "minimum owed: -5",
    "minimum owed: 1.005",
    "overdue for: 30",
    "overdue for: -1 days",
    "overdue for: 2 weeks",
    "overdue for: 99999999999999999999 days",
    "partial payment: restarts",
    "closed weekdays:",
    "closed weekdays: monday, tuesday, wednesday, thursday, friday, saturday, sunday",
  )
  expect problems(line) is [Problem { line: some(1), .. }]
}

test "a minimum of twelve hundred isn't read as one" {
  written = each("1,200", "1.200", "1.200 ", "+1.200", "100.000", ".200")
  message = "expected an amount such as 100.00, or 0.01 if any debt is enough"
  expect problems(complete.replace("100.5", written)) == [Problem { line: 3, message }]
}

test "a minimum may have any other number of decimals" {
  expect parse(complete.replace("100.5", each("12", "12.0", "12.00", "12.0000"))).minimum == 12
}

test "a notice can't be lost in the comment before it" {
  ending = each("\r", "\u{85}", "\u{2028}", "\u{2029}")
  expect problems("{complete}\n# Act s. 7{ending}notice 3: Sale notice, wait 30 days")
    == [Problem { line: 11, message: line_ending }]
}

// A word processor writes these for a line break within a paragraph, and for a page break.
test "a notice can't be lost after a vertical tab or a form feed" {
  ending = each("\u{b}", "\u{c}")
  expect problems("{complete}\n# Act s. 7{ending}notice 3: Sale notice, wait 30 days")
    == [Problem { line: 11, message: line_ending }]
}

test "a comment may have any character that isn't a control or a line break, and no other" {
  for code in 0..=0xffff {
    char = Char.of(u32(code)) else continue
    if char == '\n' { continue }

    is_text = char == '\t'
      or unicode.category(char) is not :control | :line_separator | :paragraph_separator
    expect (code, problems("# Act{char}s. 7\n{complete}").is_empty()) == (code, is_text)
  }
}

const holiday_in_comment = "a holiday seems to be in the comment"

test "whichever holidays are named, each one is read, or the line is wrong" (is_named: [Bool; 4]) {
  days = ["01-01", "05-28", "11-22", "12-25"]
  name = each("# Feast", "#", "# Feast, observed", "# Code 10-12")
  comma = each(",", ", ", " ,  ", ",\t")
  var items = List<Text>()
  for at, day in days {
    items.push(if is_named[at] { "{day} {name}" } else { day })
  }

  text = "{complete}\nholidays 2029: {items.join(comma)}"
  rules = parse(text) catch e {
    expect is_named[..3].has(true)
    expect e.problems == [Problem { line: 11, message: holiday_in_comment }]
    return
  }

  for day in days { expect rules.calendar.holidays.has(on("2029-{day}")) }
}

test "a holidays line is wrong if a comma in its comment is followed by what looks like a day" {
  rule = each("holidays 2029: 01-01", "HOLIDAYS 2029: none", "holidays: none")
  space = each("", "   ", "\t", "\u{a0}")
  day = each("12-25", "99-99", "12-25-2029", "10-123 of the Code", "12-25, Christmas")
  expect problems("{rule} # Act, s. 1,{space}{day}")
    == [Problem { line: 1, message: holiday_in_comment }]
}

test "any other comment is left alone" {
  comment = each(
    "Code 10-12, Thanksgiving and Christmas",
    "12-25",
    "New Year; 12-25",
    "Act, s. 10-12",
    "Act, {each("", "1-25", "12-2", "123-45", "12/25", "12 - 25", "2026-12-25")}",
  )
  expect parse(complete.replace("12-25", "12-25 # {comment}")).calendar == parse(complete).calendar

  expect problems("# holidays 2026: 11-26, 12-25\n{complete}").is_empty()
  expect problems(complete.replace(each("Act s. 3", "and then"), "Code 9, 10-12")).is_empty()
}
