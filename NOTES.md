# Notes

## Open questions
None.

## Rules that must always hold
README.md explains the terms, and gives the limits of these rules.

1. A larger purchase pushes the expected reorder later, and a salon that stocked up with a full
   order isn't chased. While the stock-up lasts, no top-up brings the reorder forward, however
   closely it follows the deliveries. As an exception, a salon whose stock-up is an early third
   purchase can be listed while it has stock.
2. Switching to a replacement product never counts as a lapse, whether it's paid for, swapped or a
   starter kit. Marking a product as replaced never stops it being tracked.
3. A line with the same order and line number counts once, however many exports it's in. Whether
   it's a sample never depends on the order in which lines were imported.
4. A salon is on at most one call list a week. Leading zeros never get it onto a second, split it in
   two or lose its answers.
5. A salon isn't listed for something while its answer stands. Tokens never end `switched`, nor any
   answer while the family is cutting back. Once the answer has run out, the salon is listed just as
   if it had never answered.
6. A salon that has really stopped is noticed. If it had stocked up and topped up, that's once its
   stock and its grace have run out. One absence never makes a steady salon look stocked up. As an
   exception, small trial orders can hide a new customer's lapse for years.
7. A run that's refused or interrupted loses nothing, and never saves half of its work.
8. A later delivery never regroups earlier ones.
9. A salon that keeps itself supplied by us at its former rate is never cutting back, whether it
   buys in bulk, in small orders, in other packs or as a replacement product. As an exception, a
   back-ordered tube can make a loyal bulk buyer look as if it's cutting back.
10. Purchases that are smaller than a full order never hide a salon that's cutting back by passing
    for a stock-up. The one exception is that they may prolong a stock-up that has a full order.
11. Samples never keep a salon that has stopped buying off the ranking, and never end an answer.

## Other rules

### Importing and the book
- Importing products or salons adds and updates them, and never removes one. A changed pack size,
  family or replacement applies to past orders too. So a new size needs a new `sku`, and an import
  can turn a sample into a bonus or a starter kit, or back.
- A product with a blank family is tracked only while its newest replacement is. Any number of them
  may count toward different families, or none.
- Families, units and representatives are matched in any case. Codes are matched exactly, but order
  and line numbers lose their leading zeros as salon codes do.
- One file may repeat a row only exactly, apart from those zeros, even with `--amend`.
- The book has a salon code's spelling for as long as an order line, the salon's details, a list or
  an answer has it. So one that was only on lines that have all been amended away is forgotten.
- A quantity or a pack size is at most 1,000,000, and a price at most 1,000,000,000. A pack size has
  up to three decimal places and a price up to four, after a point. All prices are in one currency.
  Between semicolons, a number such as 1.125 is refused, since it may mean 1125. The refusal says to
  write 1.1250.
- Order lines and answers that are dated after today don't count until that day.
- A damaged book is refused and left as it is, so that it can be restored from a backup.
- A book from an earlier release may have a family that's split or untracked by a replacement. Only
  an import of products is refused for that, unless it puts every family right.
- A book from an earlier release may have two spellings of one salon code. They stay two salons,
  each matched exactly, and any other spelling is refused.

### Purchases and forecasts
- Any purchase starts the wait again, even a token. So a salon that still orders on time, but less
  than before, hasn't lapsed.
- Whether a line stays out of a purchase during a stock-up goes by its day and not its size, or a
  larger line could be expected sooner than a smaller one.
- Absences are counted among all 13 purchases that a rate is learned from, and not for each pair.
  The time that a faster pace has held counts a lone absence only up to the expected reorder too.
- Former purchases are grouped, and have returns taken off, as of today. So a recent return can
  change the former rate, and a purchase whose last line is under 180 days old isn't a former one.
  The same goes for those that say what's a token for an answer.
- If the last 12 former orders were all stock-ups, the former usual order is the last ordinary one.

### Free goods
- A bonus goes by the family that its product counts toward, so a free replacement beside a paid
  line of the old range is one. It stays one if its paid line is sent back, but not if that's
  canceled or its price is amended to 0.
- Among one day's gifts, or its returns at 0, a swap takes them in the order of their `sku`.
- A starter kit is judged by the lines before its day, less any swaps. So a return with a price on
  that day or later doesn't stop it being one. The replaced product may be any of the family's, and
  needn't be the one that the kit replaces.

### The ranking and the lists
- Weeks start on Monday. A salon stays on its list all week, even if it answers, reorders or moves
  to another representative. It can be listed again after seven days. So one that was listed on a
  Friday isn't on the next Monday's list, unless that is asked for again from Friday on.
- A salon with no representative goes on a list for `unassigned`.
- A lapse that's over 365 days late adds nothing to the likely loss, so such salons come last.
- `calls` and `lapsed` warn if the newest order line, which may be a sample, is over seven days old.
  They still go on.

### Answers
- A newer answer takes the place of an older one, with three exceptions. `no-answer` replaces
  nothing. Only `call-again` replaces `do-not-call`. Any other answer about the whole salon leaves
  an older one about a single family as it was.
- A `call-again` for one family lifts an answer about the whole salon for that family alone.
- The same answer twice in a row on one day is one call.
- A purchase on the day of an answer counts as buying again. It goes by the purchase's date, so a
  line that joins a full order from just before the answer ends even `switched`, and ends an answer
  for cutting back too.
- Each purchase is judged by itself, so tokens never add up to more than a token.
- An answer goes by the rule for cutting back only while the family is cutting back. Otherwise it
  goes by the rule for a lapse, even where `show` adds `answered` to a family that's on track. So a
  salon that says `will-order`, `stocked` or `stopped` while it's cutting back, buys a tube and then
  lapses is listed.
- `answer --family` is refused for a family of which the salon has only had samples or swaps.
- An answer about a family is saved with the products that the book then shows the salon to have
  bought or returned. One from an earlier release may have sampled products too, which count once
  the salon buys them. The answer follows just those products into any other family. So if only a
  product that was first bought later moves, a `do-not-call` for the old family doesn't cover it.
- In another family, such an answer doesn't replace an older one about products that the salon had
  already bought or returned outside its own family.
