# Reviews

## 2027-01-06, at 001d58d (after holds were added)
I tried the built program on odd holds, headers, amounts, dates and rules, on stray quotes and
addresses of several lines, and on the years 0 and 9999, links and a full disk. I compared all three
commands with and without holds on 120 generated facilities, one for each order of five columns.
10,000 units over ten years took about 4 seconds. Nothing panicked, and no hold that was read got
past `approve`.

Unless a case says otherwise, it has example/rules/northland.txt, no payments, and these:

    charges.csv   A-1,2026-10-01,240.00
    notices.csv   A-1,2026-11-02,Preliminary notice
                  A-1,2026-12-18,Notice of sale
    command       approve FOLDER --on 2027-01-06 --unit A-1 --auction 2027-01-13

### Bugs, worst first
**1. Ditto marks give a unit another's rules, and its auction is approved during a wait.** Let
rules/southport.txt be northland's, with `5 days` for `15 business days`. Ask with
`--auction 2027-01-06`, and this units.csv (a blank `hold` column makes no difference):

    unit,tenant,jurisdiction
    A-0,Ann Lee,northland
    A-1,",northland
    B-1,",southport

- Right: refuse the file, as when ditto marks move a hold or a `tenant since`. Or give the answer
  that it does with the name written out, "NOT APPROVED … the earliest date is 2027-01-13". SPEC.md
  allows no approval during a wait, and this isn't among README.md's slips.
- Got: APPROVED, exit 0, by southport's rules.
- It's rare: the second unit must have no records, and its rules must name the notices that were
  sent.

**2. Putting one unit on hold can stop the run for every unit.** Both of these files are well-formed
CSV. The first has an ordinary address and a hold of one word, and the second a hold of two lines:

    unit,jurisdiction,address,hold
    A-1,northland,x,
    A-2,northland,"12 Main St,
    Springfield, northland, 90210",stay

    unit,jurisdiction,hold,tenant since
    A-1,northland,,2026-01-01
    A-2,northland,"Chapter 7 filed, 2026-12-20
    Case 26-1234",2025-03-01

- Right: A-1 is APPROVED, as it is in both once A-2's hold is cleared. The ticket says that any text
  is a hold, and that "a hold changes nothing for any other unit" (rule 14 in NOTES.md).
- Got: exit 2, "units.csv: a pair of quotes seems to hide another row in a cell, on line 3".
- NOTES.md describes both refusals, but not among the rules that the owner settled. The first is
  likely wherever a jurisdiction is named as in an address, such as `CA`. If the address's first
  line is `12 Main St, Apt 4`, just adding a blank `hold` column gets a working file refused.

**3. A hold hides a stop in `plan`, and changes its exit code.** Add `holidays 2029: 01-01` to the
rules, but no 2028. Remove the notices, put A-1 on hold, and run
`plan FOLDER --on 2027-01-06 --auction 2029-01-10`.

- Right: STOPPED, with `no rule for "holidays 2028"` and exit 1, as without the hold. README.md and
  NOTES.md say that a hold changes only `READY` and `NEEDS NOTICES`.
- Got: NOT THAT DAY, "The unit is on hold", exit 0. It's minor, since no sale is offered.

### Gaps for the owner to decide on
Each of these got an auction approved. README.md's slips don't make the first three plain:
- The header is `hold` and a no-break space, so every hold is ignored. It's "another name", but
  looks like the right one, and a plain space there is dropped.
- Ditto marks can still lose a hold, if the held row also leaves off a last column. Under
  `unit,jurisdiction,tenant,hold,note`, write `A-1,northland,",stay` and `A-2,northland,",,`.
- A payment has last year's date, as is easy in January. With `restarts notices`, 10.00 paid on
  2027-01-05 blocks the sale. Typed as 2026-01-05, before any charge, it restarts nothing.
- A hold is under `on hold` or `holds`, or a tenant's first day is under `tenant_since`.
- Other stray quotes lose a hold. Under `unit,jurisdiction,tenant,hold`, write
  `A-1,northland,"Ann,stay` and `A-2,southport,Bo",`.
- The `notice 2` line has run into the comment before it, so no notice of sale is needed.
- Under `date,amount,unit,memo`, the payment `2027-01-05,1,200,A-1` goes to a unit named 200.

These did too, and NOTES.md has them as settled: a payment of 240 cut short to 24, a charge of 60.00
pasted twice, a notice that's a year old, and one that was sent on a Sunday.

Two smaller things: `plan` gives no last days for a unit on hold, which is the open question in
NOTES.md, and a line break in a hold is printed as the replacement character, U+FFFD.
