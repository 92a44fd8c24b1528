import ../helpers { entry }
import ../records { Files, parse, payment_of, problem, sample, three_decimals }
import ./sheet { Sheet }

test "an amount is refused if it has just three digits after its point" {
  expect problem(payment_of(each("1.200,", " 1.200 ,cash", ".200,", "0.000,", "1.200,50")))
    == "payments.csv: {three_decimals}, on line 2"
}

test "an amount with no point is refused before an ignored cell of two or three digits" {
  files = payment_of("{each("1", "120", "0")},{each("50", "000", " 200.00 ", "20.5", "200.")}")
  expect problem(files)
    == "payments.csv: the amount seems to go on in the next column, so write "
      + "it as in 1200.00, on line 2"

  charges = "date,unit,amount,{each("", "tenant since", "notice")}\n2027-01-05,A-1,1,200\n"
  expect problem(Files { ..sample(), charges }).starts_with("charges.csv: the amount seems to go")
}

test "any other amount is read, whatever follows it" {
  cells = each(
    "120,{each("", "5", "5.00", "1002", "1002.00", "#101", "101a", "10.5%", "1.2.3", "-10")}",
    "{each("120.", "120.0", "120.00", "120.0000")},101",
  )
  expect parse(payment_of(cells))[1].account.payments == [entry("2027-01-05", 120)]

  payments = "unit,amount,date,cheque\nA-1,120,2027-01-05,101\n"
  expect parse(Files { ..sample(), payments })[1].account.payments == [entry("2027-01-05", 120)]
}

// How people write an amount. The point or comma goes before the cents.
table Style     | thousands: Str | point: Str {
  plain         | ""             | "."
  commas        | ","            | "."
  points        | "."            | ","
  decimal_comma | ""             | ","
  spaced_commas | ", "           | "."
}

type Digits = Int where 0 <= it <= 999
type Cents = Int where 0 <= it <= 99

data TypedAmount { thousands: Digits?, ones: Digits, cents: Cents?, style: Style }

fn TypedAmount.whole(self) -> Int { 1000 * (@thousands else 0) + @ones }

fn TypedAmount.text(self) -> Text {
  decimals = @cents.map(cents => "{@style.point}{cents.zero_pad(2)}") else ""
  @whole().with_commas().replace(",", @style.thousands) + decimals
}

test "an amount is read as it was meant, or else it wasn't written plainly and is refused" (
  sheet: Sheet,
  amount: TypedAmount,
) {
  // A blank memo that comes last is left off, if the amount's comma has taken its place.
  var row = sheet.line(["B-2", "2027-01-05", amount.text(), ""])
  if amount.text().has(',') { row = Text(row.trim_suffix(",")) }

  text = "{sheet.line(["unit", "date", "amount", "memo"])}\n{row}\n"
  is_charge = each(true, false)
  files = if is_charge {
    Files { ..sample(), charges: text }
  } else {
    Files { ..sample(), payments: text }
  }

  account = parse(files)[0].account catch _ {
    expect amount.text() != TypedAmount { ..amount, style: :plain }.text()
    return
  }

  entries = if is_charge { account.charges } else { account.payments }
  expect entries.sum(each => each.amount.units) == 100 * amount.whole() + (amount.cents else 0)
}
