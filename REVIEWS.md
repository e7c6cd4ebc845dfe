# Reviews

Bugs 1, 6 and 7 have since been fixed, and so have the owner's items 1 and 2 and bug 3, where the
return is swapped for free goods. The other findings stand.

## 2027-01-07, of commit 24c1f1f

Five bugs, all seen in the built program. Unless it says otherwise, an *order* below is 12 tubes of A
at 6.50. A and B are color, T is toner, and each is 60 ml.

### Bugs, worst first

**1. A salon that comes back and leaves again is "stocked up", and is listed a year late.**
- Input: S1 orders on 2026-01-05, 02-02 and 03-02. It comes back on 2027-03-01, 03-29 and 04-26, and
  then stops. Run `show S1` and `lapsed` with `--today 2027-12-01`.
- Right: lapsed since 2027-06-08, as is a salon with only the last three orders. Whenever S1 was
  buying, it took 12 tubes every 28 days, and it never bought extra. SPEC.md says that the program
  tells stocking up from a real lapse, and rule 6 that a salon which has stopped is noticed.
- Seen: 192.9 ml a month, expected on 2028-01-31, `stocked up`, and not ranked. It's first listed on
  2028-06-20, with a likely loss of 7.00. Half a year away does it too: with four orders 28 days
  apart from 2026-01-05, and three from 10-12, it's listed on 2027-04-29 and not 2027-01-19.
  This follows README.md's formula, so it's SPEC.md that rules it out.

**2. A `do-not-call` misses a product that was bought before the call, but imported after it.**
- Input: S1 orders every 28 days from 2026-01-05 to 03-30. Run
  `answer S1 do-not-call --family color --today 2026-04-06`. Then import its orders of B on 04-03,
  05-01 and 05-29, change B's family to toner, and run `calls --today 2026-07-13`.
- Right: "No salon needs a call", as it prints if the line of 04-03 is imported before the answer.
  NOTES.md says that an answer follows the products that the salon had bought by then, and with
  weekly exports the book is always some days behind.
- Seen: S1 is on the call list for toner, above "Last call: 2026-04-06 do-not-call (color)".

**3. A sample that's sent back carries an answer into another family, and hides a lapse there.**
- Input: S1 orders both A and T every 28 days from 2026-01-05 to 03-30. It gets one B at a price of
  0 on 01-15, and returns it on 01-22. Run `answer S1 stopped --family color --today 2026-04-06`,
  change B's family to toner, and run `lapsed --today 2026-06-01`.
- Right: S1 is listed for toner, as it is if it keeps the sample. It never bought B, and said
  nothing about toner. An answer follows only the products that were bought, and by rule 17 a sample
  never keeps a salon off the ranking.
- Seen: it isn't listed, then or two years on, and `show` calls toner `answered`. The same happens
  if the returned tube was paid for.

**4. One large order does distort the rate, for two months, half a year later.**
- Input: S1 orders every 28 days from 2026-01-05 to 2027-03-01, but takes 72 on 2026-06-22. Run
  `show S1` on 2026-12-07, 2027-01-04 and 2027-03-01.
- Right: 771.4 ml and 83.57 a month each time. README.md says of the rate that "one large order
  doesn't distort it".
- Seen: that on the first and last day, but 1,122.1 ml and 121.56 on 2027-01-04, which is 45% more.

**5. A repeated header becomes a salon and a representative** (minor).
- Input: `salons` on two files that were joined with `cat`, so that `salon,name,rep,phone` is there
  twice.
- Right: it's refused, as such an export of orders is, or the row is skipped.
- Seen: two salons give "Read 3 salons", and `calls` then prints a list for a representative called
  `rep`. No command removes a salon.

### For the owner to decide

README.md or NOTES.md gives each of these as a rule or a limit, and some were settled by a ticket.
They're here because each could hurt. The first three go against a promise in SPEC.md or NOTES.md.

1. **A free swap for a replacement is listed as a lapse,** though SPEC.md says that a switch never
   is. After four orders, a salon buys 72 on 2026-04-27 and swaps them on 05-04, with both lines at
   0. It's listed from 05-12. With prices on those lines, it's stocked up until 10-19.
2. **A returned sample can hide a salon for good** (rule 17), which the open question in NOTES.md
   doesn't say. A salon buys one pack on 2026-01-05, 02-02 and 03-02, and is listed from 04-14. It
   gets a sample and returns it on 04-22. From then on it has "too little history".
3. **One tube can end `switched`** (rule 15). After a year of orders, a salon orders on 2026-12-07,
   says `switched` on 12-08 and takes a tube on 12-09. It's listed from 2027-01-24, and not 06-06.
   Saying `switched` on the day of the last order has no effect, though it prints "quiet until".
4. **Three months of a promotion, and then one tube, get a salon chased.** After six orders, it buys
   72 on 2026-06-22, 07-20 and 08-17, and is expected on 2027-11-08. A tube on 08-31 brings that
   forward to 2026-09-28, and it's listed from 10-13.
5. **A new customer's large order misleads both ways.** With 12 on 2026-01-05, 72 on 02-02 and two
   single tubes after it, it's listed from 04-06. With an opening order of 120 and then 11 orders 28
   days apart, a stop is listed after 386 days, and not 43.
6. **A tube ends `stocked`, even with `--until`.** A salon that asked for quiet until 2027-08-28, and
   took a tube on 01-30, is listed from 03-14.
7. **`stopped` never ends for cutting back if the salon returns with half orders.** One that then
   bought 6 tubes every 14 days for over a year, and fell to one tube, wasn't listed.
8. **A second `do-not-call` with `--until` doesn't end the first,** though it prints "quiet until".
9. **`--amend` loses a purchase if a credit has the same order and line number.** The refusal
   suggests it without showing the two lines. A credit of one tube then replaces the order of 12.
10. **Moving one product to another family** lists a loyal salon for the family that it left. If it
    was first bought after a `do-not-call` for that family, the salon can be called about it.
11. **Returned singles miss their box** if they were replaced and it wasn't. A salon that bought six
    boxes on 2026-04-27, and sent back 60 of the 72 tubes, is stocked up until 10-12.
12. **One recent line silences the warning about old exports,** even if it's only freight.

### What else was tried, with no bug found
- Files: four separators, quotes, byte-order marks, short and long rows, spellings of numbers,
  control characters, the same export twice, and pipes. An export that's cut off inside its last
  price is accepted, since it's still valid CSV.
- The book: 40 runs at once, links to it and to its folder, one folder inside another, a book that's
  cut short or empty, a full output device, and time zones. `calls | orders /dev/stdin` on one book
  can hang, but there's no use for that.
- 3,000 made-up salons with steady use, and stock-ups, top-ups or priced swaps: none was ever
  listed. Of 500 more that stock up again while they have stock, 79 were at some time listed as
  lapsed, and 45 as cutting back. The four that I looked at had a run of large orders, as in 4 above.
- 12,000 drawn histories, with a larger latest purchase, close top-ups, or samples in any order. The
  one reorder that came forward followed a third large order.
- The largest amounts, in the years 1 to 9999: no panic. 1.5 million lines, or a million for one
  salon, take about two seconds a command. Listing 60,000 salons takes five.

## 2027-01-07, a second review, of commit ba978b8

This looked where the first didn't, and found four more bugs in the built program. The code hasn't
changed, so the first five stand, and the numbers carry on. An *order*, A and T are as above.

### Bugs, worst first

**6. An invoice that's credited and billed again keeps its wrong price, and tops the ranking.**
- Input: S1 orders every 28 days from 2026-01-05 to 03-30, but the last is billed at 650 a tube. On
  04-01 that's put right with two lines: -12 at 650, and 12 at 6.50. S2 buys 120 tubes at 6.50 on
  each of the same four days. Run `lapsed --today 2026-06-01`.
- Right: S2 first with 464.29, and S1 with about 46. S1 has paid 312.00 in all, for 48 tubes, so
  it's worth about 84 a month.
- Seen: S1 is first with 1,195.54, and is "worth" 2,151.96 a month. If the new invoice is dated
  04-02, that's 80.69. If the wrong price and its credit are 0, the paid order is lost altogether:
  S1 "last bought" on 03-02, and is listed from 04-14.

**7. A salon that starts ordering twice as often is "stocked up", and its stop is found late.**
- Input: S1 orders every 28 days from 2026-01-05 to 12-07, then every 14 days until 2027-03-01, and
  then stops. Run `show S1 --today 2027-03-01`, and `lapsed` on the days after.
- Right: 1,542.9 ml and 167.14 a month, expected on 03-29 by its usual gap, and listed from 04-13.
  NOTES.md says that a faster pace replaces the median "once it has held for three reorders and two
  usual gaps". This one has held for six reorders and three usual gaps.
- Seen: 1,028.6 ml and 111.43, `stocked up`, expected on 05-03, and first listed on 06-04, 52 days
  late. The pace is missed after four, five and six reorders, and learned after seven. One of 18
  days is missed too, though one of 19 days is learned after three.

**8. A salon whose third purchase is an early stock-up is chased while it has stock.**
- Input: S1 orders on 2026-01-05 and 02-02, and takes 72 tubes in a promotion on 02-06. Run
  `show S1` and `lapsed` with `--today 2026-07-19`.
- Right: 771.4 ml a month, and stocked up until 08-17, as it prints given one more order on
  2025-12-08. By rule 1, a salon that stocked up with a full order isn't chased. README.md's limit
  is for a stock-up that's the second order, and this one has enough history for a forecast.
- Seen: 1,350.0 ml a month, `lapsed, 55 days late`, and on the ranking.

**9. A family that's only a no-break space is tracked, with no name** (minor).
- Input: the product `F,X,1,each,` where X is U+00A0, as in an empty cell that's pasted from a web
  page. S1 is billed one F at 6.50 every 28 days from 2026-01-05 to 03-30. Run
  `calls --today 2026-06-01`.
- Right: "No salon needs a call", as with an ordinary space. A blank family isn't tracked.
- Seen: S1 is listed, for ": 35 days late". Such a `rep` gets a nameless list, and not `unassigned`.

### For the owner to decide

Each of these follows a rule or a limit, or could fairly be wanted. Each was seen, and could hurt.

13. **A customer that began with trial tubes is hidden for years** (rule 6). It takes a tube on
    2026-01-05 and 03-02, orders on 04-27, 05-25 and 06-22, and stops. It's first listed on
    2034-07-11. Without the two tubes, that's 2026-08-04. README.md says only "listed late".
14. **A late credit cancels the newest order.** A salon orders every 28 days until 2026-04-27. A
    credit on 04-30 for March's order makes it "last bought 2026-03-30", and it's listed from 05-12.
15. **Salons that never pick up hold a list's places.** With ten of them, and `no-answer` recorded
    each week, an eleventh and smaller lapse wasn't on any list in 80 weeks.
16. **Running `calls` before `orders` uses up the week's list.** It warns, but saves the list. After
    the import all ten entries say "No call is needed now", and a real lapse gets no place.
17. **A back-ordered tube makes a loyal bulk buyer "cutting back"** (rule 12). It buys 72 every 168
    days from 2026-01-05, and one tube of the second and third orders comes five days later. It's
    listed from 2027-04-25, though it has stock until 05-24.
18. **Merging families spreads an answer.** A salon that once bought one T says `stopped` for toner,
    and is listed for color. Once T is replaced by A, that lapse is `answered`, with no end.
19. **An older products file undoes a replacement without a word.** Its blank `replaced_by` wins. If
    the replacement has another family, a salon that switched to it is listed for the old one.
20. **One order line can still count twice.** It does if one export numbers it `1` and the next
    `1.0`. It does too if line 1 is deleted, line 2 becomes line 1, and that's taken with `--amend`.
21. **A `do-not-call` can miss.** With `--family color --family toner`, only toner is recorded, and
    the salon is called about color. A mistyped `--today 2062-06-01` is accepted, and does nothing.
22. **A call list shows only the last call.** After a `no-answer`, a representative who calls about
    toner no longer sees the salon's `do-not-call` for color, or its note.
23. **A salon that's cutting back falls down the ranking when it stops outright,** from a likely loss
    of 78.00 to 14.30 in ten days. One that keeps taking a tube a month drops off after ten months.
24. **Four smaller ones.** A salon with an order that's dated two days ahead is still called. One
    that bought 100 tubes in each of its first four weeks, and left, has "too little history". A
    bonus of 12 that's dated a day late gets a salon listed 13 days before its stock runs out. One
    discount line with a negative price refuses a whole export, even if its product isn't tracked.

### What else was tried, with no bug found
- 2,400 made-up salons with steady use, over 900 days, with changes of order size, early orders,
  back orders, a replacement, invoices billed again and late credits. Five were ever listed. Three
  had a stock-up as their second order, one is 17 above, and one had a late credit on a short history.
- Books written by two earlier releases, with lists and answers, give the same output as new ones.
- 40 runs of `answer` with a kill around the time of the save: the book was always readable, kept
  every answer that had been confirmed, and kept its file mode. No stray file was left at the end.
- Twelve forms of date, odd file names, accented families, a newline in a name, and stray quotes.
  Two ditto marks (`"`) in an ignored column swallow the rows between them, since that's valid CSV.
- 50,000 products with chains of replacements, 2,000 overlapping files in one run, and one account
  with 300,000 lines and 5% returns each take under a second. Lists for 300 representatives and
  20,000 lapsed salons take under five.
