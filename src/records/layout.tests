import ../helpers { on }
import ../records { Files, Listing, only_units, parse, problem, sample }
import ../unit { Unit }
import ./rows { BadRecord }

test "a file needs its header, even if it has no rows" {
  expect problem(Files { ..sample(), payments: each("", "A-1,2027-01-01,5\n") })
    == "payments.csv: the first line has to name the columns unit, date, amount"
  expect problem(Files { ..sample(), payments: "unit,date,amount" }) == "none"
}

test "a payment can't be lost in a header that has no line break after it" {
  payments = each(
    "unit,date,amount,memoB-2,2027-01-05,440,cash\n",
    "date,unit,amount,memo2027-01-05,B-2,440,cash\n",
  )
  expect problem(Files { ..sample(), payments })
    == "payments.csv: a column's name ends in a date, so a row seems to be on the header's line"
}

// What might be typed before, between or after the words of a column's name.
const name_gaps: [Str] = [" ", "  ", "_", "-", ".", "?", "2", "\t", "\u{a0}", "\u{200b}", "é"]

test "however its words are set in a column's name, a hold or a tenant since is read or refused" {
  (words, meant) = each(
    (each("hold", "Holds", "ON|HOLD", "hold|reason"), "hold"),
    (each("tenant|since", "Since|TENANT", "new|Tenant|here|Since"), "tenant since"),
  )
  for gap in name_gaps {
    for before in [""] + name_gaps {
      for after in [""] + name_gaps {
        name = "{before}{words.replace("|", gap)}{after}"
        unit = parse(only_units("unit,{name},jurisdiction\nA-1,2027-01-01,north\n"))[0] catch e {
          expect name.trim().lower_ascii() != meant
          expect e == BadRecord {
            file: "units.csv",
            message: "the column \"{name.trim()}\" seems to mean \"{meant}\", so spell it just so",
          }

          continue
        }

        expect if meant == "hold" {
          unit.hold == "2027-01-01"
        } else {
          unit.tenant_since == on("2027-01-01")
        }
      }
    }
  }
}

test "a column is ignored if it lacks the whole words, or the right one is there too" {
  (right, other) = each(
    ("memo", each("household", "holder", "OnHold", "held", "customer since", "tenants since")),
    ("tenant", "since"),
    (" Hold ", each("hold date", "holds", "hold\u{a0}")),
    ("Tenant Since", "tenant_since"),
  )
  units = "unit,jurisdiction,{other},{right}\nA-1,north,2027-01-01,\n"
  expect parse(only_units(units)) == [Unit { name: "A-1", jurisdiction: "north" }]
}

test "one optional column doesn't excuse the other, even with no rows" {
  expect problem(only_units("unit,jurisdiction,tenant since,on hold"))
    == "units.csv: the column \"on hold\" seems to mean \"hold\", so spell it just so"
  expect problem(only_units("unit,jurisdiction,hold,tenant_since"))
    == "units.csv: the column \"tenant_since\" seems to mean \"tenant since\", so spell it just so"
}

test "the other lists may have columns of such names" {
  listing = each(Listing.charges, Listing.payments, Listing.notices)
  text = "{listing.header},on hold,tenant_since\n{listing.first},x,y\n"
  expect listing.row_count(parse(listing.with_text(text))) == 1
}
