# Notes

## Open questions
None.

## What must always hold
1. No auction date is offered or approved before every required wait has run out.
2. A notice that's sent late pushes back everything after it, and one that's sent too early
   doesn't count.
3. A tenant who doesn't owe enough, or hasn't for long enough, isn't on the schedule, and notices
   from before they came off it never count again.
4. Where the rules say that a partial payment restarts the process, no notice from before the
   payment counts.
5. The auction date that's offered is the earliest that the rules permit.
6. A unit whose rules are missing, incomplete or unreadable gets no dates. Nothing has a default.
   A unit whose rules cover its case isn't stopped.
7. No payment is overlooked: a row that can't be read, or that names no known unit, stops the run.
8. No record from before a unit's `tenant since` date ever goes into an answer.
9. No auction is approved while a payment or notice of that unit is left uncounted, whatever its
   date. Those are the ones dated after `--on`, which the report calls "Not counted".
10. If nothing more is paid and each notice goes out on the last day that `plan` gives, `approve`
    accepts the sale on the sale day, unless the unit has been put on hold since. If any goes out on
    a later business day, it doesn't.
11. A unit is `READY` exactly when `approve` accepts it for the same two dates.
12. No unit that `plan` gives a later earliest date could have made the sale day, with notices
    that go out on business days.
13. No auction is approved for a unit that's on hold.
14. A hold changes nothing for any other unit, and once it's cleared, every answer is as if it had
    never been there.
15. No quote ever joins two lines into one row: each line is read as its own row, or the run stops.
16. In `plan`, a hold changes `READY` and `NEEDS NOTICES`, and no other answer.

## Other rules that a user would notice
The owner has settled these:
- The tenant gets the whole last day of a wait, and the day that it's counted from doesn't count.
  So even a wait of 0 days puts the next step on the next day.
- "Overdue" is the age of the unpaid charges, not of the balance. A tenant who is always a little
  behind, but never on the same charge, doesn't qualify.
- A notice that's sent twice counts from the later day, so those after it have to be sent again.
- A payment comes after a notice of the same date. So one that restarts or ends the process cancels
  that notice too.
- The program never reads the clock. A notice that's entered ahead of time counts as sent, if `--on`
  is that late.
- Two identical charges both count.
- No file has to show that it's whole.
- A notice doesn't go stale.
- Dates are worked out for business days only, but a notice that did go out on a closed day counts.
  So a unit that has missed a last day in `plan`, or was given a later earliest date, can sometimes
  still be approved.
- An old debt may need old years' holidays. With `continues` and `overdue for` in business days, an
  unbroken debt from 2019 needs `holidays 2019`. A year is needed even for a closed weekday.
- A hold turns `READY` and `NEEDS NOTICES` into `NOT THAT DAY`, with no last days.

The rest:
- The names of units and notices match whatever their case. A jurisdiction is a file's name.
- A file of charges, payments or notices is refused if a column's name ends in a date, since a row
  then seems to be on the header's line.
- A line break in a cell is reported before anything else that's wrong with its file, even in an
  earlier row. A CR with no LF after it counts as one outside quotes too.
- A row from before its unit's `tenant since` is reported as such whatever its amount, even 0.00. It
  stops the run even if `--unit` names another unit. So does a `tenant since` that's neither blank
  nor a date.
- A link that leads out of the folder isn't followed, so facilities can't share rules/ by one.
- A negative amount is refused. A row of 0.00 isn't counted, so it restarts nothing.
- The two or three digits that get an amount refused may have spaces around them, or end in a point.
- A credit is a payment, so it restarts the process wherever a partial payment does.
- A notice that the rules don't name stops the unit if it was sent during the present process, since
  it may be a misspelled one. An older one is ignored.
- A year's holidays are needed for each day of a wait in business days, for the end of a wait that
  ends on a business day, and for each day that's tried for a notice or the auction. With
  `continues`, the `overdue for` wait is counted for the debt as it stood at any time from the day
  before the process began. With `restarts notices`, it's counted for the debt that's left. With
  `restarts everything`, it's counted from that debt's date or the last payment, whichever is later.
- "Unpaid since" is the date of the debt as it stood on the day before the process began, so a later
  payment that leaves the process running doesn't change it.
- A unit with no usable rules is reported as stopped even if it's paid up.
- A rules file with a line that's wrong, unknown or repeated isn't used at all. An odd line break
  or any other control character but a tab is wrong inside a line, even in a comment, since it could
  hide the next rule.
- The spaces between a comma and a holiday in a comment may be of any kind, or tabs. What looks like
  a day needn't be a real one, and anything may follow it. This goes for `holidays: none` too.
- In `schedule`, a unit that doesn't qualify yet gets the date on which it will, but no notices or
  auction date. `plan` plans it from that date, with every notice still to send.
- An option that's given twice is refused, so `--unit` names just one unit.
- A hold's cell is blank if it has nothing but spaces of any kind, or tabs.
- `approve` doesn't need the holidays of the auction's year to refuse a unit on hold.
- `approve` refuses a date before `--on`. It also refuses if a payment or notice is dated after
  `--on` and no later than the auction, so asking about an earlier day can't get around one. It
  names the last such date as the one to ask again on.
- Only if there's no other reason to refuse does `approve` name the latest payment or notice after
  the auction. Later charges and rows of 0.00 block nothing.
- `plan` leaves out a unit that owes too little on the `--on` date, whatever its later records.
- A sale day before `--on` isn't an error in `plan`. It's before each unit's earliest date.
- `plan` needs the years that `schedule` does. Then it tries its reasons in order, and needs a year
  only when it gets to it: none for a later record, then those of the earliest auction (even for a
  unit that doesn't qualify yet), then the sale day's, then those of each day that's tried for a
  last day, and of the wait from that day. A unit on hold needs the same years.
