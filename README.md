# Overdue Salon Orders

A wholesaler rarely notices when a salon starts buying its supplies elsewhere. The command `overdue`
reads the wholesaler's orders, and learns how fast each salon uses each family of products, such as
color or shampoo. It finds the salons that have stopped reordering or are cutting back, and gives
each sales representative a short list to call each week. It remembers the orders, the lists and the
salons' answers between runs.

## The week's job

Build the program with `stet build -o tmp/overdue`, and run these commands from the project's top
folder. They use the sample files, and `--today` sets the date to suit those. In real use, leave it
out.

**1. Import the latest orders.** Import the products and the salons too, the first time and whenever
they change. It does no harm if an export of orders overlaps an earlier one.

```console
$ tmp/overdue products samples/products.csv
Read 6 products. The catalog has 6.
$ tmp/overdue salons samples/salons.csv
Read 4 salons. The directory has 4.
$ tmp/overdue orders samples/orders.csv
samples/orders.csv: 29 new lines, 0 already known, 0 amended.
```

**2. Print the call lists.** Do this after the import, because a list is kept for the rest of the
week. Without `--rep`, you get every representative's list.

```console
$ tmp/overdue calls --rep Ana --today 2027-01-04
Calls for Ana, week of 2027-01-04
1. Bella Hair (S1), 555-0101
   Likely loss: 179.08 a month
   color: 70 days late, last bought 2026-09-28, usually every 28 days, worth 250.71 a month
2. Curl Up (S2), 555-0102
   Likely loss: 35.53 a month
   shampoo: 61 days late, last bought 2026-09-23, usually every 42 days, worth 60.00 a month
```

**3. Record each salon's answer,** so that it isn't called again too soon. The answer is one of
`no-answer`, `will-order`, `stocked`, `switched`, `stopped`, `do-not-call` and `call-again`, which
are explained under [Answers](#answers).

```console
$ tmp/overdue answer S1 switched --family color --note "cheaper elsewhere" --today 2027-01-04
Recorded for Bella Hair (S1), 555-0101: 2027-01-04 switched (color), quiet until 2027-07-03, "cheaper elsewhere"
```

At any time, `lapsed` ranks all the salons that need a call, and `show` explains one salon. Curl Up
hasn't bought color since September either, but it bought enough to last.

```console
$ tmp/overdue lapsed --today 2027-01-04
#  Loss a month  Salon  Name       Rep  Stopped buying
1         72.29  S4     Shear Joy  Ben  color
2         35.53  S2     Curl Up    Ana  shampoo
$ tmp/overdue show S2 --today 2027-01-04
Curl Up (S2), 555-0102, rep: Ana
Family   Uses a month  Worth  Usual gap  Last bought  Expected    Status
color        771.4 ml  75.00    28 days  2026-09-23   2027-03-10  stocked up
shampoo    4,285.7 ml  60.00    42 days  2026-09-23   2026-11-04  lapsed, 61 days late
Listed: 2027-01-04 for Ana
```

Everything is saved in one file, the **book**. It's in the folder `overdue-data`, or the one that
`--data` names. Delete the example's folder before you import real orders.

## What is proved, and what is only tested

These rules are proved for every run that doesn't crash. `stet prove --list-claims` lists the exact
claims, and many finer ones.
- Each order line is stored once for its order and line number, and importing it again changes
  nothing.
- Making the latest purchase larger never brings the expected reorder forward.
- While a salon is taken to be living off a large purchase, its next purchase doesn't bring the
  reorder forward either.
- A product and its replacement count toward the same family. Paying for the replacement starts the
  wait for a reorder again, so long as the salon sends back nothing but its old, replaced stock.
- A free sample or a return never counts as a purchase.
- Given what was learned about each salon, the ranking has exactly those that have stopped or are
  cutting back by the rules below, unless an answer stands. No other salon is added to a call list.
- No salon is on two call lists within seven days.
- A run saves at most once, and a command that's refused saves nothing.

These jobs are only tested, and the proofs take their results as given:
- The program reads the files and the command line, and prints the results.
- It adds up pack sizes, takes returns off, and groups order lines into purchases.
- It learns how fast a salon uses a family, and how much it has left. So it isn't proved in general
  that a salon which stops is listed in good time, or that one with stock is left alone.
- It works out the likely losses, and puts the largest first.
- It notes which products an answer is about.
- It keeps the book whole through a crash, a power cut or two runs at once, and reads the books of
  earlier releases. Every run checks the book's checksum.

One test plants stops and cutbacks among 4,000 made-up salons, and expects exactly those to be
found. The rules haven't been tried on a real wholesaler's orders, and they have known
[limits](#limits).

## The exact rules

The rest of this page is for reference. NOTES.md has the finer points.

### Files and exit codes

The files are UTF-8 CSV with a header. All of these columns have to be there, and others are
ignored.

| Command | Columns |
|-|-|
| `products` | `sku` (its code), `family` (blank for what isn't tracked, such as freight), `pack_size` and `unit` (as in 60 and ml, with one unit for a whole family), `replaced_by` (a `sku`, or blank) |
| `salons` | `salon` (its code), `name`, `rep`, `phone`. The last three may be blank |
| `orders` | `order` and `line` (which together identify a line), `date` (as in 2027-01-04), `salon`, `sku`, `quantity` (whole packs, negative for a return), `price` (of one pack) |

Exports may come in any order. One is refused if it names a product that hasn't been imported, or if
it changes a known line and you haven't passed `--amend`. A line with a quantity of 0 counts for
nothing, so amending a line to 0 **cancels** it.

All-digit salon codes that differ only in leading zeros, such as 0042 and 42, are one salon, in the
files and on the command line. It's printed as it was first imported.

The exit code is 1 if a command is refused or fails, and 2 for a wrong command line. It's 3 if the
output was lost, or 141 if that was to a closed pipe. A book from an earlier release follows today's
rules with no new import.

### Replacements

A replaced product counts toward its replacement's family. A whole family may be replaced into
another, by giving each of its products a `replaced_by`. An import of products is refused if a
family's products would then count toward different families, or toward none. You can still move one
product, along with its history, by changing its own `family`.

### Purchases and forecasts

Each salon's use of each family is followed separately, in the family's unit.

- A **purchase** is its first line and those up to three days after that one, and it's dated by its
  latest line. So lines on days 0, 3 and 5 are purchases on days 3 and 5.
- A family has a **forecast** once it has three purchases that span at least 28 days.
- The **usual gap** is the median of the last 12 gaps between purchases.
- The **rate** of use is the median of the rates between any two of the last 13 purchases.
- A **faster pace** is judged over the fewest latest reorders, three or more, that span two usual
  gaps. If each of those came at more than the median rate, the slowest of them is the rate. The
  usual gap can take seven reorders to catch up.
- The **expected reorder** is when the last purchase and what was left on the shelf run out, but
  never sooner than the usual gap. If the salon's rate was over a quarter higher when it placed an
  earlier order, that order runs out at the old rate.
- The **wait** is the time from the last purchase to the expected reorder.
- The **grace** is half of the wait, or 14 days if that's more. A family has **lapsed** once its
  reorder is late by more than that.
- A gap between purchases is an **absence** if, by the forecast from its start, the family had
  lapsed by its end, and it's over three times the wait. Where a rate is learned from purchases with
  exactly one absence between them, that gap counts only up to the expected reorder. The usual gap
  and the shelf still go by real days.
- A family's **worth** is 30 days of use, at the average price of its last 13 purchases.

### Stock-ups

- The **usual order** is the largest in the salon's last 13 weeks of orders, or the median one if
  that's more. It goes by the 12 purchases before the one that's being judged.
- A **stock-up** is a purchase of at least twice the usual order, with enough history for a
  forecast. Stock-ups are left out of the usual order. Until the shelf is empty, the rate and the
  usual gap stay as they were on that day, and every purchase just adds its own supply.
- A **top-up** is a purchase in that time of up to two thirds of the usual order. Afterward it's
  learned from as part of the order before it. It isn't one of the 13 purchases for the rate, though
  it is for the price.

A stock-up ends early when the salon plainly isn't living off it. From the next purchase on, however
small, the rate is learned again and the reorder can come forward. That happens when:
- a third or later order of twice the usual one comes six weeks or more after the first (or one and
  a half usual gaps, if that's sooner), while half as much is still on the shelf,
- its smaller purchases have kept up with its use, and add up to all that was on the shelf after the
  latest large order, or
- it has placed 12 ordinary orders since then.

In rare cases, adding a line to a purchase would move its day so as to bring the reorder forward
while a stock-up lasts. That line is then a purchase of its own.

### Free goods

A line with a positive quantity is a **paid line** if its price is above 0, and **free goods** if
its price is 0, however that's written.

- Free goods are a **bonus** if the salon has a paid line of the same family on the same date, as in
  "buy 12, get 12 free". A bonus counts as bought. Any other free goods are a **gift**.
- A return priced 0 cancels what it can of that family's gifts that are dated up to 90 days before
  or after it. That goes by the family's unit, and takes both oldest first. What's canceled is
  **swapped**, and counts for nothing on either side.
- What's left of a gift of a replacement product may be a **starter kit**, which counts as bought.
  It's one if, by the earlier purchases without kits:
  - that day's total of such gifts is over half the usual order,
  - the latest purchase included a replaced product, and
  - the family has a forecast, and hasn't lapsed on that day.
- Any other gift is a **sample**, and counts for nothing. It doesn't start the wait again, add
  stock, change the rate or the worth, or end an answer.

`orders` stores samples and counts them among its lines, and if `--amend` gives one a price, it's a
purchase. `show` leaves out a family of which the salon has only had samples or swaps.

### Returns

A return is never a sample, whatever its price. It comes off these in turn, and what can't be
matched is ignored.
1. If it's priced 0, it's swapped against gifts, as above.
2. It comes off lines of its product at its own price, dated that day or up to 90 days before,
   newest first. So an invoice that's credited and billed again loses its wrong price.
3. It comes off the latest purchases of that product up to its own day. Among one day's lines of a
   product, it comes off the dearest first.
4. It comes off the rest of its family in the same way. If the product has been replaced, that's
   only the other replaced products which replace nothing themselves.

### Cutting back

A salon that moves a family elsewhere often still takes a shade now and then, so it never lapses.

- Its **former purchases** are those dated 180 or more days ago. They alone give the former rate,
  usual order, worth and expected reorder, by the rules above. They have to give a forecast, span at
  least 90 days, and not show a lapse as of 180 days ago.
- A **full order** is a purchase of more than half of the former usual order.
- The **days short** are those without stock among the 90 before today, leaving out any before the
  latest full order. The stock runs out on the former expected reorder, which is the first day
  without. Each later purchase adds its supply at the former rate, rounded up to whole days, from
  its own day or from when the stock runs out, whichever is later.
- The salon is **cutting back** if it's over 45 days short, and its latest purchase is neither a
  former one nor a full order. It's never cutting back while the family has lapsed. Nor is it while
  a stock-up lasts, if it has placed a full order on or after the day that this stock-up began.

`lapsed` writes such a family as `color (cutting back)`, and `calls` and `show` give its days short.

### The ranking and the lists

Salons are ranked by their **likely loss**, which is added up over their families. For a lapse, it's
the worth times the share of the time since the last purchase that the salon has gone without. For
cutting back, it's the former worth times the days short, divided by 90. A tie goes by those worths.
The likely loss is an estimate for ranking, and not a probability.

A representative has one list a week, of up to 10 salons or `--size N`. Running `calls` again that
week prints the same salons with their latest news, and fills any free places.

### Answers

| `answer SALON …` | The salon isn't listed |
|-|-|
| `no-answer` | (no change) |
| `will-order` | for 14 days |
| `stocked` | for 56 days |
| `switched` (it buys elsewhere) | for 180 days |
| `stopped` (it has closed, or doesn't use this now) | until it buys again |
| `do-not-call` | until `call-again` |
| `call-again` | (cancels the earlier answers) |

`--family NAME` limits an answer to one family, and `--until DATE` chooses when it ends. Buying a
family again ends every answer for that family, apart from `do-not-call`.

A tube or two isn't always buying again. A whole purchase is a **token** if it's at most half of the
former usual order as of the day of the answer. That goes by the purchases dated 180 or more days
before the answer.

| For | Buying again takes |
|-|-|
| a lapse, after `will-order`, `stocked` or `stopped` | any purchase |
| a lapse, after `switched` | a purchase that's more than a token |
| cutting back, after any of them | a purchase that's more than a token, and is also a full order today |

## Limits

**Importing**
- A repeated header in a salons file becomes a salon.
- An older products file undoes a replacement, since its blank `replaced_by` wins.
- If you move one product to another family, a salon that had switched to it may be listed for the
  family that it left. Moving it to a blank family stops its tracking.

**Lists and answers**
- Salons that never pick up keep their places on the lists, week after week.
- Running `calls` before `orders` can use up the week's list.
- Only the last `--family` counts, so record one answer for each family.
- When products change family, an answer follows only those that had been imported for the salon by
  then, including paid ones that were sent back. So it can miss a product, or hide another lapse.
- If a family has no purchase from 180 days before the answer, nothing is a token. So one tube ends
  a new customer's `switched`. It does too if single tubes were already the usual order by then.

**Forecasts**
- One large order can move the rate for a while, even half a year later.
- Small trial orders can hide a new customer's lapse for years.
- Time away lowers the rate if the last 13 purchases have two or more absences between them, if the
  salon left before it had a forecast, or if the gap was at most three times the wait. Such a salon
  can look stocked up when it comes back, and be listed late.

**Stock-ups**
- A salon that always buys in bulk has no stock-ups, and a second order is too early to be one.
  Small orders after such a purchase count as use, so the salon can be listed while it has stock.
- A salon whose stock-up is an early third purchase can also be listed while it has stock.
- Growth can look like a stock-up at first, and a salon that stops then is listed late.
- A shade that's bought within three days of a stock-up's first line is part of the stock-up, and
  moves its day. Deliveries that are further apart are judged one by one.
- Shades aren't told apart, and top-ups keep a stock-up going. A salon that moves its main orders
  elsewhere and still tops up here isn't listed until the stock-up has run out.

**Free goods**
- Free goods that are dated even a day after their paid line aren't a bonus.
- A free replacement is a sample if it comes in small deliveries on different days, after the family
  has lapsed, or after a purchase with no replaced product. Old stock that's sent back at 0 can also
  leave too little of it for a kit. That salon can be listed while it has stock.
- A large gift of a replacement can't be told from a switch. So it puts off the listing of a salon
  that has just left, can end an answer as a purchase would, and lowers the worth.

**Returns**
- A sample that comes back with a price, or after over 90 days, comes off a purchase. So does a
  swap's return, until the day of its gift. The salon can then be listed while it has stock, or be
  left with too little history.
- A corrected order counts as bought on the day of the new invoice. A credit at another price, or
  over 90 days late, can come off the new invoice and leave the old.
- The products file doesn't say which box a single came out of. So once a range has been replaced
  twice, a return of the middle range's singles doesn't come off its boxes. Nor does a replaced
  single's come off a box that's still sold. Such a salon looks stocked for too long.

**Cutting back**
- The rule needs about nine months of orders, and can't tell a rival from a quieter salon.
- After some months the lower use becomes the salon's normal, and it drops off the lists.
- If a run of early orders made the former rate too high, a salon can look short while it has stock.
- A back-ordered tube can make a loyal bulk buyer look as if it's cutting back.
- A stock-up lasts at the rate of its own day. So if a salon that takes single tubes places one full
  order, that can keep it off the lists for months, and two tubes in that time can prolong it.

**Speed**
- With 4,000 salons and 1.5 million order lines, a command takes two to four seconds and 650 MB.
- Long gaps and free replacements take longer, since each is judged by the purchases before it. That
  size takes five or six seconds if every salon orders at random times, or gets a sample of a
  replacement after every order of one family. One account with a million lines, and free
  replacements on 547 days, takes about 15.

## Finding your way in the code

In src/, main.stet is the command line. supplies.stet takes each salon's order lines through
free_goods.stet, purchases.stet, forecast.stet and cutbacks.stet. leads.stet ranks the results, and
calls.stet makes the lists. A file whose name ends in `_rules` has the terms that claims are stated
in, and one that ends in `_proofs` has lemmas.

Each module's tests are beside it, and share helpers.tests. Those in src/commands/ run whole
commands on a simulated machine, and the scripts in test/ run the built program. A change has to
pass `stet prove --thorough` and `stet test --thorough --scripts`.
