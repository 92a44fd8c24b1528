# Notes

## What must always hold
1. No auction date is offered or approved before every required wait has run out, and the one that's
   offered is the earliest that the rules permit.
2. A notice that's sent late pushes back everything after it, and one that's sent too early
   doesn't count.
3. A tenant who doesn't owe enough, or hasn't for long enough, isn't on the schedule.
4. Once a tenant comes off the schedule, or a partial payment restarts the process, no notice from
   before then ever counts again. A payment comes after a notice of the same date, so it cancels
   that one too.
5. A unit whose rules are missing, incomplete or unreadable gets no dates. Nothing has a default.
   A unit whose rules cover its case isn't stopped.
6. No payment or other record is overlooked. Each line is read as its own row, whatever quotes it
   has, or the run stops. So does a row that can't be read, or that names no known unit.
7. No record from before a unit's `tenant since` date ever goes into an answer.
8. No auction is approved while a payment or notice of that unit is dated after `--on`, however much
   later. The report calls those "Not counted".
9. A unit is `READY` exactly when `approve` accepts it for the same two dates.
10. If nothing more is paid and each notice goes out on the last day that `plan` gives, `approve`
    accepts the sale on the sale day, unless the unit has been put on hold since. If any goes out on
    a later business day, it doesn't.
11. No unit that `plan` gives a later earliest date could have made the sale day, with notices
    that go out on business days.
12. No auction is approved for a unit that's on hold. In `plan`, a hold turns `READY` and
    `NEEDS NOTICES` into `NOT THAT DAY`, with no last days, and changes no other answer.
13. A hold changes nothing for any other unit, and once it's cleared, every answer is as if it had
    never been there.

## Other rules that a user would notice

### Notices and dates
- The program never reads the clock. A notice that's entered ahead of time counts as sent, if `--on`
  is that late.
- A notice doesn't go stale.
- Even a wait of 0 days puts the next step on the next day.
- A notice that did go out on a closed day counts. So a unit that has missed a last day in `plan`,
  or was given a later earliest date, can sometimes still be approved.
- A notice that the rules don't name is ignored if it's from before the present process. A later one
  may be a misspelled notice, which is why it stops the unit.
- "Unpaid since" is the date of the debt as it stood on the day before the process began, so a later
  payment that leaves the process running doesn't change it.

### Which years' holidays are needed
- A year's holidays are needed for each day of a wait in business days, for the end of a wait that
  ends on a business day, and for each day that's tried for a notice or the auction. That goes even
  for a closed weekday.
- With `continues`, the `overdue for` wait is counted for the debt as it stood at any time from the
  day before the process began. So if it's in business days, an unbroken debt from 2019 needs
  `holidays 2019`. With `restarts notices`, it's counted for the debt that's left. With
  `restarts everything`, it's counted from that debt's date or the last payment, whichever is later.
- `approve` doesn't need the holidays of the auction's year to refuse a unit on hold.
- `plan` needs the years that `schedule` does. Then it tries its reasons in order, and needs a year
  only when it gets to it: none for a later record, then those of the earliest auction (even for a
  unit that doesn't qualify yet), then the sale day's, then those of each day that's tried for a
  last day, and of the wait from that day.

### The records
- The names of units and notices match whatever their case. A jurisdiction is looked up as a file's
  name, just as it's typed.
- A link that leads out of the folder isn't followed, so facilities can't share rules/ by one.
- A line break in a cell is reported before anything else that's wrong with its file, even in an
  earlier row. A CR with no LF after it counts as one outside quotes too.
- A file of charges, payments or notices is refused if a column's name ends in a date, since a row
  then seems to be on the header's line.
- A row from before its unit's `tenant since` is reported as such whatever its amount, even 0.00. It
  stops the run even if `--unit` names another unit. So does a `tenant since` that's neither blank
  nor a date.
- A negative amount is refused. A row of 0.00 isn't counted, so it restarts nothing. A credit
  restarts the process wherever a partial payment does.
- The two or three digits that get an amount refused may have spaces around them, or end in a point.
- A hold's cell is blank if it has nothing but spaces of any kind, or tabs.

### The rules files
- A unit with no usable rules is reported as stopped even if it's paid up.
- A line that's unknown or repeated is wrong. So is one with an odd line break or any other control
  character but a tab inside it, even in a comment, since that could hide the next rule.
- The spaces between a comma and a holiday in a comment may be of any kind, or tabs. What looks like
  a day needn't be a real one, and anything may follow it. This goes for `holidays: none` too.

### The commands
- An option that's given twice is refused, so `--unit` names just one unit.
- In `schedule`, a unit that doesn't qualify yet gets no notices or auction date. In `plan`, it has
  every notice still to send.
- An auction date before `--on` isn't an error. It's before each unit's earliest date, so `approve`
  refuses it, and `plan` gives that earliest date.
- When `approve` refuses for payments or notices that are dated after `--on` and no later than the
  auction, it names the last such date as the one to ask again on. Only if there's no other reason
  to refuse does it name the latest one after the auction. Later charges and rows of 0.00 block
  nothing.
