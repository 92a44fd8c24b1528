# Reviews

## 2027-01-06, at 001d58d (after holds were added)
I tried the built program on odd holds, headers, amounts, dates and rules, on stray quotes and
addresses of several lines, and on the years 0 and 9999, links and a full disk. I compared all three
commands with and without holds on 120 generated facilities, one for each order of five columns.
10,000 units over ten years took about 4 seconds. Nothing panicked, and no hold that was read got
past `approve`.

Unless a case says otherwise, it has example/rules/northland.txt, no payments, and these:

    charges.csv   A-1,2026-10-01,240.00
    notices.csv   A-1,2026-11-02,Preliminary notice
                  A-1,2026-12-18,Notice of sale
    command       approve FOLDER --on 2027-01-06 --unit A-1 --auction 2027-01-13

### Bugs, worst first
**1. Ditto marks give a unit another's rules, and its auction is approved during a wait.** Let
rules/southport.txt be northland's, with `5 days` for `15 business days`. Ask with
`--auction 2027-01-06`, and this units.csv (a blank `hold` column makes no difference):

    unit,tenant,jurisdiction
    A-0,Ann Lee,northland
    A-1,",northland
    B-1,",southport

- Right: refuse the file, as when ditto marks move a hold or a `tenant since`. Or give the answer
  that it does with the name written out, "NOT APPROVED … the earliest date is 2027-01-13". SPEC.md
  allows no approval during a wait, and this isn't among README.md's slips.
- Got: APPROVED, exit 0, by southport's rules.
- It's rare: the second unit must have no records, and its rules must name the notices that were
  sent.

**2. Putting one unit on hold can stop the run for every unit.** Both of these files are well-formed
CSV. The first has an ordinary address and a hold of one word, and the second a hold of two lines:

    unit,jurisdiction,address,hold
    A-1,northland,x,
    A-2,northland,"12 Main St,
    Springfield, northland, 90210",stay

    unit,jurisdiction,hold,tenant since
    A-1,northland,,2026-01-01
    A-2,northland,"Chapter 7 filed, 2026-12-20
    Case 26-1234",2025-03-01

- Right: A-1 is APPROVED, as it is in both once A-2's hold is cleared. The ticket says that any text
  is a hold, and that "a hold changes nothing for any other unit" (rule 14 in NOTES.md).
- Got: exit 2, "units.csv: a pair of quotes seems to hide another row in a cell, on line 3".
- NOTES.md describes both refusals, but not among the rules that the owner settled. The first is
  likely wherever a jurisdiction is named as in an address, such as `CA`. If the address's first
  line is `12 Main St, Apt 4`, just adding a blank `hold` column gets a working file refused.

**3. A hold hides a stop in `plan`, and changes its exit code.** Add `holidays 2029: 01-01` to the
rules, but no 2028. Remove the notices, put A-1 on hold, and run
`plan FOLDER --on 2027-01-06 --auction 2029-01-10`.

- Right: STOPPED, with `no rule for "holidays 2028"` and exit 1, as without the hold. README.md and
  NOTES.md say that a hold changes only `READY` and `NEEDS NOTICES`.
- Got: NOT THAT DAY, "The unit is on hold", exit 0. It's minor, since no sale is offered.

### Gaps for the owner to decide on
Each of these got an auction approved. README.md's slips don't make the first three plain:
- The header is `hold` and a no-break space, so every hold is ignored. It's "another name", but
  looks like the right one, and a plain space there is dropped.
- Ditto marks can still lose a hold, if the held row also leaves off a last column. Under
  `unit,jurisdiction,tenant,hold,note`, write `A-1,northland,",stay` and `A-2,northland,",,`.
- A payment has last year's date, as is easy in January. With `restarts notices`, 10.00 paid on
  2027-01-05 blocks the sale. Typed as 2026-01-05, before any charge, it restarts nothing.
- A hold is under `on hold` or `holds`, or a tenant's first day is under `tenant_since`.
- Other stray quotes lose a hold. Under `unit,jurisdiction,tenant,hold`, write
  `A-1,northland,"Ann,stay` and `A-2,southport,Bo",`.
- The `notice 2` line has run into the comment before it, so no notice of sale is needed.
- Under `date,amount,unit,memo`, the payment `2027-01-05,1,200,A-1` goes to a unit named 200.

These did too, and NOTES.md has them as settled: a payment of 240 cut short to 24, a charge of 60.00
pasted twice, a notice that's a year old, and one that was sent on a Sunday.

Two smaller things: `plan` gives no last days for a unit on hold, which is the open question in
NOTES.md, and a line break in a hold is printed as the replacement character, U+FFFD.

## 2027-01-06, at d59553f (the same code, looking where the last review didn't)
I tried ditto marks in several columns at once, under 11 layouts of payments.csv and 120 of
units.csv, and quotes in a header. I also tried odd folder and jurisdiction names, huge waits, 16,384
columns, a million blank rows, a file pasted twice or rewritten during a run, one facility inside
another, and the program's output as its input. Nothing panicked or was slow.

I compared `schedule` and `plan` with a model of my own on 2,000 generated accounts, with up to 11
notices, leap years, weeks of one business day and payments on the day that a wait ends. In 439, a
year's holidays that I'd left out stopped the schedule or the plan. Every date that I compared
agreed. All 625 plans with last days led to an approval, and to none once a notice was a business day
late.

Unless a case says otherwise, it has the rules, records and command of the review above.

### Bugs, worst first
All three are rare, and each gets an auction approved with no warning.

**1. Ditto marks can lose a payment or a notice.** Let units.csv list A-1, A-2 and A-3, all in
northland. In this payments.csv, every row has its five cells, and A-1 pays all that it owes:

    unit,date,amount,method,memo
    A-3,2027-01-04,90.00,cash,rent
    A-2,2027-01-05,240.00,",arrears
    A-1,",",card,"

- Right: refuse the file, with exit 2. Rule 7 in NOTES.md says that no payment is overlooked, and
  this isn't among README.md's slips. With the cells written out, A-1's balance is 0.00.
- Got: "Balance 240.00", APPROVED, exit 0.
- A notice is lost in the same way. Under `unit,date,notice,via,by`, after A-1's two notices, write
  `A-2,2027-01-05,Notice of sale,",Kim` and `A-1,",",email,"`. It's APPROVED, though with the cells
  written out, the earliest date is 2027-01-28.
- Two ditto marks are enough if the second row also has a typo. Under `unit,date,amount,memo`, write
  `A-1,2027-01-04,5.00,"` and then `A-1,2027-1-5,230.00,"` or `A1,2027-01-05,230.00,"`. The 230.00
  is lost, and it's APPROVED. Rule 7 says that such a row stops the run, as it does without the typo.

**2. Ditto marks can lose a hold or a `tenant since`, even in rows that have every cell.** The last
review's case needed a short row. A-2 has no records, as if it's vacant. Each of these is units.csv:

    unit,jurisdiction,size,note,hold
    A-0,northland,5x5,gate,
    A-1,northland,",gate,stay
    A-2,",",",

    unit,size,note,jurisdiction,tenant since
    A-0,5x5,gate,northland,
    A-1,",",",2027-01-01
    A-2,5x5,",northland,

- Right: refuse the file, or at least the auction, by rules 13 and 8. README.md's slips say that a
  hold may be lost by stray quotes "other than ditto marks". With the cells written out, the first
  is NOT APPROVED for the hold, and the second stops at the former tenant's charge.
- Got: APPROVED, exit 0, for both. The first has no "On hold" line.

**3. A stray quote in the header loses every payment up to the next quote.** This is payments.csv:

    unit,date,amount,"memo
    A-1,2027-01-04,200.00,cash
    A-1,2027-01-05,40.00,"

- Right: refuse the file, by rule 7. NOTES.md also says that a file is refused "if a cell of several
  lines has both a unit's name and a date between its commas", as this one does.
- Got: "Balance 240.00", APPROVED, exit 0, for a tenant who has paid in full.

### Gaps for the owner to decide on
Each of these got an auction approved, and README.md's slips don't make it plain. The first two take
just one ordinary slip, so they're likelier than any of the bugs:
- A charge has last year's date. A-1 pays 240.00 on 2027-01-05, and owes only the 120.00 that was due
  on 2027-01-01, so it's off the schedule. With that typed as 2026-01-01, the old notices still
  count. Likewise, a notice of sale that's sent again on 2027-01-05 and typed as 2026 is ignored.
- A holiday is named in the middle of its line, as in
  `holidays 2026: 01-01 # New Year, 05-25, 11-26, 12-25 # Christmas`. The later holidays are then
  part of the comment, and an auction on 2027-01-12, the wait's last day, is approved.
- A rules file is cut short after `holidays 2027: 01-01`, and an auction on the holiday 2027-01-18 is
  approved. The owner has settled that no file has to show that it's whole, but README.md doesn't
  say that holidays can be lost.
- Under `unit,date,amount,memo`, the payment `A-1,2027-01-05,1,200.00 cash` is read as 1.00.
- A ditto mark that's typed as `""` under another unit's hold is a blank cell, and so no hold.
