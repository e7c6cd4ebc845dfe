# Overdue Salon Orders

`overdue` learns how fast each salon uses each product family, finds the salons that have quietly
stopped reordering or are cutting back, and gives each sales representative a short weekly call
list. It remembers the order lines, the lists and the salons' answers between runs.

## Try it

    stet build -o tmp/overdue
    tmp/overdue products samples/products.csv
    tmp/overdue salons samples/salons.csv
    tmp/overdue orders samples/orders.csv
    tmp/overdue calls --rep Ana --today 2027-01-04

```text
Calls for Ana, week of 2027-01-04
1. Bella Hair (S1), 555-0101
   Likely loss: 179.08 a month
   color: 70 days late, last bought 2026-09-28, usually every 28 days, worth 250.71 a month
2. Curl Up (S2), 555-0102
   Likely loss: 35.53 a month
   shampoo: 61 days late, last bought 2026-09-23, usually every 42 days, worth 60.00 a month
```

Curl Up hasn't bought color since September either, but it stocked up. Record a call, look at one
salon, or see the whole ranking:

    tmp/overdue answer S1 switched --family color --note "cheaper elsewhere" --today 2027-01-04
    tmp/overdue show S2 --today 2027-01-04
    tmp/overdue lapsed --today 2027-01-04

In real use, leave out `--today`, and run `orders` on the latest export and then `calls` each week.
Everything is kept in the folder `overdue-data`, or the one that `--data` names. The exit code is 1
if a command is refused or fails, 2 for a wrong command line, and 3 if the output was lost, or 141 if
that was to a closed pipe. A book from an earlier release follows the rules below with no new
import.

## The files

They are UTF-8 CSV with a header. All of these columns have to be there, and others are ignored.

| Command | Columns |
|-|-|
| `products` | `sku`, `family` (blank for what isn't tracked, such as freight), `pack_size` and `unit` (as in 60 and ml, with one unit for a whole family), `replaced_by` (a `sku`, or blank) |
| `salons` | `salon` (its code), `name`, `rep`, `phone`. The last three may be blank |
| `orders` | `order` and `line` (which together identify a line), `date` (as in 2027-01-04), `salon`, `sku`, `quantity` (whole packs, negative for a return), `price` (of one pack) |

Exports may overlap, and come in any order. One is refused if it names a product that isn't in the
catalog, or if it changes a known line and you haven't passed `--amend`.

All-digit salon codes that differ only in leading zeros, such as 0042 and 42, are one salon, in the
files and on the command line. It's printed as it was first imported.

A whole family may be replaced into another, by giving each of its products a `replaced_by`. An
import of products is refused if a family's products would then count toward different families, or
toward none. That doesn't stop you moving one product by changing its own `family`. It takes its
history along, so a salon that had switched to it may be listed for the family that it left, and a
blank family stops its tracking.

## Free goods

**Free goods** are a line with a positive quantity and a price of 0, written as 0, 0.00 or the like.
Unless they're a bonus, swapped or a starter kit, they're a **sample**. A sample counts for nothing,
like a canceled line. It doesn't start the wait again, add stock, change the rate or the worth, or
end an answer. `show` leaves out a family of which the salon has only had samples or swaps.

- Free goods are a **bonus** if the salon has a paid line of the same family on the same date, as in
  "buy 12, get 12 free". A bonus counts as bought. A paid line has a positive quantity and a price
  above 0. Paying for another family, or on another date, doesn't make a bonus.
- A return priced 0 first cancels what it can of that family's free goods, other than bonuses, dated
  up to 90 days before or after it. That goes by the family's unit, and takes both oldest first.
  What's canceled is **swapped**, and counts for nothing on either side. Only the rest of the return
  comes off a purchase.
- Free goods that replace another product, and aren't a bonus or swapped, may be a **starter kit**,
  which counts as bought. They are if, by the earlier purchases without kits:
  - that day's total of them is over half the usual order,
  - the latest purchase included a replaced product, and
  - the family has a forecast, and hasn't lapsed on that day.
- A return is never a sample, whatever its price.
- `orders` stores samples and counts them among its lines, and one can be the newest order for the
  warning about old exports. If `--amend` gives a sample a price, it's a purchase.

This has limits:
- Free goods that are dated even a day after their paid line aren't a bonus.
- A sample that comes back with a price, or after over 90 days, comes off a purchase. So the salon
  can be listed while it has stock, or be left with too little history.
- Until the day of its free goods, a swap's return comes off a purchase too.
- A free replacement is a sample if it comes in small deliveries on different days, after the family
  has lapsed, or after a purchase with no replaced product. That salon can be listed while it has
  stock.
- Old stock that's sent back at 0 is swapped against a kit, and what's left may be too small to be
  one.
- A large gift of a replacement can't be told from a switch. So it puts off the listing of a salon
  that has just left, can end an answer as a purchase would, and lowers the worth.

## Returns and corrected invoices

After any swap, a return comes first off lines of its product at its own price, dated that day or up
to 90 days before, newest first. The rest comes off the latest purchases, as NOTES.md says. So an
invoice that's credited and billed again loses its wrong price.

This has limits:
- The corrected order counts as bought on the day of the new invoice.
- A credit at another price, or over 90 days late, can come off the new invoice and leave the old.

## Calls and answers

A representative has one list a week, of up to 10 salons or `--size N`. Running `calls` again that
week prints the same salons with what has happened since, and fills any free places.

| `answer SALON …` | The salon isn't listed |
|-|-|
| `no-answer` | (no change) |
| `will-order` | for 14 days |
| `stocked` | for 56 days |
| `switched` (it buys elsewhere) | for 180 days |
| `stopped` (it has closed, or doesn't use this now) | until it buys again |
| `do-not-call` | until `call-again` |
| `call-again` | (cancels the earlier answers) |

`--family NAME` limits an answer to one family, and `--until DATE` chooses when it ends. Buying a
family again ends every answer for that family, apart from `do-not-call`.

A salon that has moved a family elsewhere often still takes a tube or two. So for an answer, a
purchase is a **token** if it's at most half of the family's former usual order as of the day of
that answer. That goes by the purchases dated 180 or more days before the answer.

| For | Buying again takes |
|-|-|
| a lapse, after `will-order`, `stocked` or `stopped` | any purchase |
| a lapse, after `switched` | a purchase that's more than a token |
| cutting back, after any of them | a purchase that's more than a token, and is also a full order today |

Tokens have limits:
- If the family has no purchase that old, nothing is a token. So one tube ends a new customer's
  `switched`.
- Each answer has its own measure. If a salon answers when single tubes were already its usual order
  180 days before, one tube is more than a token.

## How it decides

- **Purchase.** That's its first line and those up to three days after that one, apart from samples,
  and it's dated by its latest line. So lines on days 0, 3 and 5 are purchases on days 3 and 5.
  There's one rare exception. If moving a purchase's day would bring the reorder forward while a
  stock-up lasts, the later line is a purchase of its own.
- **Rate of use.** Packs are converted to the family's unit, and returns are taken off. A replaced
  product counts toward its replacement's family. The rate is the median of the rates between any
  two of the last 13 purchases.
- **Faster pace.** It's judged over the fewest latest reorders, three or more, that span two usual
  gaps. If each of those came at more than the median rate, the slowest of them is the rate. The
  usual gap is still the median of the last 12, so it can take seven reorders to catch up.
- **Absence.** That's a gap between purchases if, by the forecast from its start, the family had
  lapsed by its end, and it's over three times the wait for the expected reorder. Where a rate is
  learned from purchases with exactly one absence between them, that gap counts only up to the
  expected reorder. The usual gap and the shelf still go by real days.
- **Expected reorder.** That's when the last purchase and what was left on the shelf run out, but
  never sooner than the salon's usual gap between purchases. If the salon's rate was over a quarter
  higher when it placed an earlier order, that order runs out at the old rate.
- **Stock-up.** That's a purchase of at least twice the usual order. Until the shelf is empty, the
  rate and the usual gap stay as they were on that day, and every purchase just adds its own supply.
  A purchase in that time of up to two thirds of the usual order is a **top-up**. Afterward it's
  learned from as part of the order before it, and isn't one of the 13. The *usual order* is the
  largest in the salon's last 13 weeks of orders, or the median one if that's more. It goes by the
  12 purchases before, and leaves out stock-ups.
- **Lapse.** The reorder is late by over 14 days, and by over half of the time that the stock was
  expected to last.
- **Likely loss.** The family's usual sales in 30 days, times the share of the time since the last
  purchase that the salon has gone without. It's an estimate for ranking, not a probability.

Some time away counts in full, and lowers the rate. So a salon that comes back can still look
stocked up, and be listed late, if:
- its last 13 purchases have two or more absences between them, which is taken for a habit,
- it left before it had a forecast, or
- the gap was at most three times the wait.

The orders can't always tell a stock-up from an ordinary order, so the rule has limits:
- A purchase isn't a stock-up if it's under twice the usual order, or comes before there's enough
  history for a forecast. So a salon that always buys in bulk has none. Small orders that follow
  such a purchase count as use, and can bring the reorder forward. So a salon that orders in bulk
  and adds shades in between, or whose second order ever is its stock-up, can be listed while it has
  stock.
- Growth can look like a stock-up at first, and a salon that stops then is listed late. So a
  stock-up ends early when the salon plainly isn't living off it. From the next purchase on, however
  small, the rate is learned again and the reorder can come forward. That happens when:
  - a third or later large order comes six weeks or more after the first (or one and a half usual
    gaps, if that's sooner), while half as much is still on the shelf,
  - its smaller purchases have kept up with its use, and add up to all that was on the shelf after
    the latest large order, or
  - it has placed 12 ordinary orders since then.
- A shade that's bought within three days of a stock-up's first line is part of the stock-up, and
  moves its day. Deliveries that are further apart than that are judged one by one.
- Shades aren't told apart, and top-ups keep a stock-up going. A salon that moves its main orders
  elsewhere and still tops up here isn't listed until the stock-up has run out.

## Cutting back

A salon that moves a family elsewhere often still takes a shade now and then, so it never lapses. It
goes on the same ranking and call lists. `lapsed` writes the family as `color (cutting back)`, and
`calls` and `show` give its days short.

- **Former purchases.** Those are dated 180 or more days ago. They alone give the former rate, usual
  order, worth and expected reorder, by the rules above. They have to give a forecast, span at least
  90 days, and not show a lapse as of 180 days ago.
- **Full order.** That's a purchase of more than half of the former usual order.
- **Days short.** The stock runs out on the former expected reorder, which is the first day without.
  Each later purchase adds its supply at the former rate, rounded up to whole days, from its own day
  or from when the stock runs out, whichever is later. The days short are those without stock among
  the 90 before today, leaving out any before the latest full order.
- **Cutting back.** The salon is over 45 days short, and its latest purchase is neither a former one
  nor a full order. It's never cutting back while the family has lapsed. Nor is it while a stock-up
  lasts, if it has placed a full order on or after the day that this stock-up began.
- **Likely loss.** The former worth times the days short, divided by 90. It's added to the salon's
  other losses, and a tie goes by the former worth.

This rule has limits too:
- It needs about nine months of orders.
- It can't tell a rival from a quieter salon.
- After some months the lower use becomes the salon's normal, and it drops off the lists.
- It trusts the former rate. If a run of early orders made that too high, a salon can look short
  while it has stock.
- A stock-up lasts at the rate of its own day. So if a salon that takes single tubes places one full
  order, that can keep it off the lists for months, and two tubes in that time can prolong it.

## Other limits

- An answer about a family follows only the products that had been imported by then, including paid
  ones that were sent back.
- One large order can move the rate for a while, even half a year later.
- A repeated header in a salons file becomes a salon.
- A salon whose stock-up is an early third purchase can be listed while it has stock.
- A back-ordered tube can make a loyal bulk buyer look as if it's cutting back.
- Small trial orders can hide a new customer's lapse for years.
- Salons that never pick up keep their places on the lists.
- Running `calls` before `orders` can use up the week's list.
- An older products file undoes a replacement.
- Only the last `--family` counts.

## What's proved, and what's tested

The proofs cover any run that doesn't crash. Four things are only tested, and the proofs take them
as given:
- **Text.** Reading the files and the command line, and printing the results.
- **Purchases.** The amounts that pack sizes come to, what a return takes off or is swapped for, and
  which lines share a purchase. Also that the order of the lines doesn't matter, and that a later
  delivery never regroups earlier ones.
- **What's learned.** The rate, with absences and a faster pace, the usual gap and the stock left
  from earlier orders, except while a stock-up lasts. So it isn't proved in general that a salon
  which stops is listed in good time, or that one with stock is left alone.
- **Money.** The worth and the likely loss, and that the largest losses come first on the ranking
  and get the places on a list.

The rules below are proved, except where they say otherwise.

**Order lines**
- Each line of an accepted export is stored, once for its order and line number. Absorbing it again
  changes nothing, and it never disturbs another line, a list or an answer.
- A family's purchases and forecast come from the salon's lines for it up to today. Each line with a
  price is taken once, and no bonus or starter kit is left out. That the rest of a return at 0 is
  taken is only tested.
- Which free goods are samples, and which are kits, doesn't depend on the lines' order.
- A swap takes as much off the free goods as off the returns at 0. It never touches a bonus, a line
  with a price, or free goods that have no such return within 90 days.
- Every purchase is dated on a day when the salon paid for that family or got a starter kit. So a
  sample, a swap, a return or a canceled line never starts the wait again, or counts as buying again
  after an answer.
- A delivery that's kept is in a purchase that's dated at most three days after it.
- That samples still count for `orders` and for the warning is only tested.

**Leading zeros.** That every file and command applies these rules is only tested.
- Zeros before an all-digit number are dropped, however long it is.
- Looking up a salon's code never gives another number, or adds a second spelling of a known salon.
- A code that's spelled as in the book means that salon. The lookup refuses any other spelling
  exactly when it could mean several salons, as it can in an older book.

**Replacements**
- A product and its replacement always count toward the same family.
- After an import of products, all those with the same family count toward one family, and never
  toward none. That check refuses only a catalog that would break this rule.
- The free goods that swaps leave are a starter kit exactly when "Free goods" says.
- A paid line, a bonus or a starter kit starts the wait for a reorder again, if nothing is sent back
  from that day on. For a replacement or a current product, that holds even if the salon sends back
  other products that have been replaced, so long as a swap leaves enough of a kit to be one.
- That switching leaves the forecast as it was is only tested, with swaps and returns of the newest
  stock too. Sending back older stock can change it.

**Forecasts**
- A family has a forecast exactly when it has three or more purchases that span at least 28 days.
- Making the latest purchase larger never brings the expected reorder forward. Once that's later
  than the usual gap, each further day's supply puts it off by at least a day.
- The reorder is never expected before the day that the latest purchase would run out.
- A family has lapsed exactly when its expected reorder is as late as "How it decides" says.

**Stock-ups**
- A stock-up begins exactly when "How it decides" says. It ends exactly when its stock runs out, or
  in one of the three early ways.
- While it lasts, the next purchase leaves the rate and the usual gap as they were, and never brings
  the expected reorder forward. That a line which joins the latest purchase doesn't bring it forward
  either is only tested.
- That next purchase puts the reorder off by its own supply, to within a day, unless the stock is so
  low that the usual gap sets the date.
- One case is proved from start to end: a salon that has never doubled an order buys twice its
  largest, with enough history for a forecast, and then only tops up.
  - Each top-up has to come while there's stock, and be at most two thirds of the last ordinary
    order. Together they have to stay below the stock-up, or below what has been used since.
  - However many there are, the salon is never expected sooner than after the stock-up alone.
  - If it then stops, it lapses at most two days after its stock and its grace have run out. The
    stock counts as lasting at least the usual gap.

**Cutting back**
- A family is cutting back exactly when the rule above says, with the days short that it gives. The
  case where the last 12 former orders were all stock-ups is only tested.
- A salon that has never fallen over 45 days behind its former rate isn't cutting back, whatever the
  sizes of its orders. That counts from its former expected reorder.
- However they're timed, purchases that are smaller than a full order take no more off the days
  short than the days that they supply.
- A family that has lapsed is never cutting back.

**Answers.** An answer about one family is saved with a list of products, and follows those into
other families. These rules take that list as given. It isn't proved to be just what the salon had
bought, and it can be wrong.
- An answer is stored with the end that the table or `--until` gives it, and no other is lost.
- An answer stands exactly when the rules here and in NOTES.md say. None is honored after its end,
  or for a family that it isn't about.
- A `do-not-call` is honored until its end date, or a `call-again` that covers the family. A
  `call-again` for another family doesn't lift it from what the salon had already bought, even if
  that family's products move in.
- The last thing that a salon said about a family is honored until it runs out or the salon buys
  again.
- No number of tokens ends `switched`, or any answer while the family is cutting back. A token is a
  whole purchase, so a tube that joins a full order from just before the answer isn't one.

**The ranking and the lists**
- The ranking has exactly the salons with a family that has lapsed or is cutting back, and that no
  answer has settled. It names exactly those families.
- Only such a salon is added to a call list, and the list gives exactly those families as reasons.
- When its representative's list is made, such a salon is passed over only if that's full, or if
  it's on another list within seven days.
- The saved lists never have a salon twice within seven days, even for different representatives.

**Saving**
- A run saves one file at most once, after it has taken the lock and read the book. A command that's
  refused saves nothing.
- The rest is only tested:
  - What a run changed is there for the next, and a book from an earlier release can be read.
  - Importing products or salons stores them, and keeps the lists and the answers.
  - A crash, a power cut or two runs at once never lose or half-save anything.

Checked at run time: the book's checksum, and that its lists and answers keep their rules of dates
when it's read.

One test plants lapses and cutbacks among 4,000 made-up salons with 1.5 million order lines, sends
samples to some that stopped, and expects exactly those lapses and cutbacks to be found. At that
size a command takes two to four seconds and 650 MB. The rules haven't been tried on a real
wholesaler's orders.

Long gaps and free replacements take longer, since each is judged by the purchases before it. That
size takes five or six seconds if every salon orders at random times, or gets a sample of a
replacement after every order of one family. One account with a million lines, and free replacements
on 547 days, takes about 15.
