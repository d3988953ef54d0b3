# Reviews

## 2027-01-09, at 1526fa7

I read the code and its claims, and drove the page, mostly in Chromium. I tried about 80 imports with odd feet, totals, quotation marks and repeated content, and files with a byte-order mark or CR line ends. I also tried entering things twice, changing an earlier entry, Undo, a reload, full storage, the print styles with 300 items, the download, the largest prices and quantities, and 400 random steps. None panicked. With 2,000 items and 4,000 slips, importing, settling and reporting took seconds. On 30 random tenders with slips, altered quantities, markups and discounts, every total, letter's total and break-even shown agreed with a separate model in exact fractions.

Below, bids have the headings `Item,Description,Unit,Quantity,Rate,Amount`. There's no schedule and the rate prevails, unless it says otherwise. Each case changes or adds to these rows:
- Ash, the first bid, has `1,Dig,m3,100,10,1000` and `2,Rock,m3,10,30,300`, which come to $1,300.00.
- Birch has `1,Dig,m3,100,12,1200` and `2,Rock,m3,10,20,200`, which come to $1,400.00.

### Bugs, worst first

**1. A slip in a lump-sum discount goes unnoticed, and the wrong bid is named low.**
- Input: Ash has `,Total,,,,1300`. Birch has `3,Discount,sum,1,150,15` and `,Total,,,,1385`.
- Right: 1 × $150.00 isn't $15.00. SPEC.md has the page find slips and correct both bids under one policy. So it's an irregularity, and with the rate prevailing Birch is low at $1,250.00. A refusal would do too. This layout is the one that the page's own refusal tells people to use.
- Seen: the discount is $15.00 under either rule, and Ash is "$85.00 cheaper". Settle says that "the arithmetic is right to the cent", and Birch's bid "raises no questions". Nothing mentions the 150. If Birch's total is 1250, its letter says that "the rate prevails", and asks it to accept $1,385.00. With `3,Discount,sum,1,150,0.00`, the discount is $0.00.

**2. A discount of 2½% is frozen, so a scenario that's said to reverse the ranking doesn't.**
- Input: Birch has `,Discount 2½%,,,,35` and `,Total,,,,1365`.
- Right: a discount is "a percentage if it has one" (README.md). So either it's read as `2.5%` is, with Dig's break-even at 61.76 m3, or it's refused as `2 1/2%` is.
- Seen: the import lists "a fixed discount of $35.00", with no warning or irregularity. The page says that Birch is $0.02 cheaper at 67.49 m3 of Dig. Ash is still $9.73 cheaper there, at $974.90 against $984.63. `3,Discount 2½%,%,,,` is "an empty discount, left out".

**3. Once a blank's price is entered, its bidder may never be asked to accept the total.**
- Input: Birch's Rock is `2,Rock,m3,10,,`, and it states no total. Its letter says "You will be asked separately to accept it in writing." Edit Rock, and enter Birch's rate of 20 and amount of 200.
- Right: README.md says "If the bidder gives a price, enter it, and the letter has the total." That's $1,400.00, where the amounts in the bid came to $1,200.00.
- Seen: "This bid raises no questions." There's no total to accept, and nothing to copy.

**4. The form takes a repeated markup, and it's charged twice.**
- Input: Ash has `3,Overheads,%,,20,260` and Birch `3,Overheads,%,,5,70`. In Line up, add a markup with the same number, name and figures.
- Right: it's refused. README.md says "The forms refuse what an import would", and an import says "Ash lists “3 Overheads” twice".
- Seen: it's saved. The totals go from $1,560.00 and $1,470.00 to $1,872.00 and $1,543.50, and each letter asks about a slip in "3 Overheads". (The item form takes a second "2 Rock" too, though README.md promises nothing there.)

### For the owner to decide

Each follows a rule or a gap that README.md gives, and each could hurt. The import does list what it took each row of a foot for.

1. **One word in a name decides what a row is,** and that can change the low bidder.
   - Birch has `,Total,,,,1400` and `,Tender sum after discount,,,,1260`. That's a fixed discount of $1,260.00, so Birch is low at $140.00, with no irregularity.
   - Birch has `,Overheads 10% (excl. VAT),,,,140` and `,Total,,,,1540`. Both are left out, as tax and a sum below it, so Birch is $1,400.00, with no irregularity.
   - Birch has `,Subtotal,,,,1400`, `,Discount 10% on total,,,,140` and `,Total,,,,1260`. The discount is a subtotal, so Ash is low, and Birch is asked to accept $1,400.00. `Overheads 10% on subtotal` and `3,Total station survey,,,,500` are lost in the same way.
   - The schedule and both bids have `3,Fence at discount store,sum,1`, at 500 from Ash and 100 from Birch. It comes off, so Ash is low at $800.00, where Birch is really low at $1,500.00.
   - `,Less 10%,,,,140` and `,Rebate,%,,10,140` are markups, and so are added. `,Discount (%),,,10,` is $10.00 off.
2. **A letter can call a total with VAT "before tax".** Birch has `,Total incl VAT,,,,1680`, or else `,Subtotal,,,,1400`, `,VAT 20% on total,,,,280` and `,Grand total,,,,1680`. It's told "You submitted a total of $1,680.00 before tax", and that its corrected total is "$280.00 less". A section's total that's taken for the bid's is quoted as submitted too.
3. **A bid can be ranked on a total that its bidder is never asked to accept.** Ash has `3,Night working,LS,1,500,500`, and Birch `,Total,,,,1400`. Settled at the other bidder's rate, Birch is $1,900.00, and its bid "raises no questions". The panel is told that the item was left out, but gets no warning about the total.
4. **What the panel types goes into a letter as the bidder's own.** Ash has `3,Night working,LS,1,50,50`, Birch has `,Total,,,,1400`, and the panel enters Ash's figures for Birch. Birch is told that its amounts add up to $1,450.00, which gives away Ash's $50.00.
5. **Renumbered rows can still come in.** With a schedule of Dig and Rock, and Birch as `1,Hard rock,m3,10,20,200` and `2,Digging,m3,100,12,1200`, Birch is asked to accept $2,120.00. Ash's `3,Overheads,%,,10,130` and Birch's `4,Overheads,%,,5,70` are two markups, with no note. At the other bidder's rate, each bid pays both: $1,501.50 and $1,617.00.
6. **Ditto marks in a hand-written CSV lose a row.** Both bids have `3,Kerb,m,5,2,10`, then `4,",m,5,2,10` from Ash or `4,",m,5,20,100` from Birch, then `5,",m,5,4,20`. Item 4's prices vanish, with no irregularity and only a note on wording.
7. **Smaller ones.**
   - The discount form takes "Discount 10%" with an amount of 140 as fixed, and drops the 10% from its name without a word. An import reads it as 10%.
   - With Ash's Rock at an amount of 3000, and `,Discount,,,,2000`, Ash is asked to accept −$700.00.
   - A bid with only rates can't have a fixed discount, which is refused as "larger than the amounts above it".
   - "Rate (CAD)" is compared with "Rate (AUD)", and a quantity of "1.200" in a file with semicolons is 1.2.

## 2027-01-09, at 05387d4

The code is as it was for the review above, so its findings stand, and I looked elsewhere. I drove the released page in Chromium, and these held:
- **Ranges.** On 248 random tenders with ranges, most with markups or a discount, the worst case, all 363 ways to lose and each *Try it* agreed to the cent with a separate model in exact fractions. "The fewest surprises" was always the fewest, and the trial jobs were within sampling error. With 1,000 ranges, each step took under a second.
- **Two tabs.** After each of 2,900 random imports, edits, settlements, Undos and Redos in two tabs, the first showed just what a fresh load did. A tab that was returned to with Back caught up too.
- **Files.** Save and Open gave back the same report. A file that was cut short, empty or doubled was refused, and damaged storage was reported and kept.
- **Paper and controls.** I printed to A4 PDFs, with up to 400 items, and tried dragging off the chart, the slider's keys, double clicks and a phone's width.

I also tried about 35 more imports. Nothing panicked. The cases use the same headings, and the same rows for Ash and Birch, as above.

### Bugs, worst first

**1. If any item has no number, a reworded item is counted twice, and the wrong bid is named low.**
- Input: both bids add `,Setup,LS,1,50,50`. Birch's other rows are `1,Dig,m3,100,11,1100` and `2,Rock excavation,m3,10,10,100`. Settle at the other bidder's rate.
- Right: both bids priced item 2, and README.md says that such a difference in wording "gets only a note". So there are three items and no blanks, and Birch is low at $1,250.00 against $1,350.00. That's what the page gives if Setup is numbered 3.
- Seen: "4 items line up", with no note. There are two items numbered 2, and each bidder is said to have left one blank. Once those are settled, each pays for the rock twice, and Ash is low at $1,450.00 against $1,550.00, "and no one item can change that". Neither is asked anything. "Pipe 450 mm" against "Pipe 450mm" does the same. With a schedule of Dig, Rock and Setup, the import is refused, since "2 Rock excavation" supposedly "isn't in the schedule".

**2. A percentage in a row's name loses its minus, so a reduction is added.**
- Input: Ash has `3,Adjustment,%,,0,0`. Birch has `3,Adjustment (-10%),%,,,140` and `,Total,,,,1260`.
- Right: it's refused. README.md refuses "negative prices other than a discount", and the page does refuse `3,Adjustment,%,,-10,140`. Taking it off would do too, and Birch would be low at $1,260.00.
- Seen: it's "a markup of 10%", and Ash is "$240.00 cheaper". Birch is blamed for an addition slip, and asked to accept $1,540.00. A true minus sign, "(−10%)", is lost too.

**3. A replaced tender is lost, though the page promised that Undo would bring it back.**
- Input: import Ash and Birch. Then import two bids with 100 slips, such as `N,Work N,m,10,5,50` and `N,Work N,m,10,6,61` for N from 1 to 100, and press Replace. Settle each slip, and then press Undo until it's disabled.
- Right: the first tender comes back. The panel agreed to replace it on being told "Undo can bring it back until you leave the page", and neither the page nor README.md gives another limit. A warning that's true would do too.
- Seen: Undo stops at the second import, and the first tender is gone. With 99 slips it comes back. It's also gone after just one change in a second tab, such as choosing a rule, and nothing says so.

### For the owner to decide

Each follows a rule in README.md, or falls in a gap between its rules, and each could hurt.

1. **Prices with VAT are compared with prices without it.** Ash's headings are "Rate (incl. VAT)" and "Amount (incl. VAT)", with rates of 12 and 36, which come to $1,300.00 before 20% VAT. Birch's say "(excl. VAT)". Birch is "$160.00 cheaper", with no note or irregularity, though bids are to be compared before tax.
2. **A blank markup with a quantity of 1 is priced at 1%.** Ash has `3,Overheads,%,1,10,130`, and Birch `3,Overheads,%,1,,`, or a dash for its rate. Birch's is "a markup of 1%" with a missing amount, so the rule for blanks never applies, even if the 1 is from the schedule. Birch is low at $1,414.00 and is asked to accept that, where Ash's percentage would make it $1,540.00. Likewise `3,Discount,%,1,,140` is corrected to $14.00.
3. **When the amount prevails, a miscopied quantity multiplies it.** The schedule has 100 m3 of Dig, and Ash has `1,Dig,m3,10,10,1000` and `,Total,,,,1300`. Its rate and amount are both right for 100 m3, yet Dig counts as $10,000.00. Ash's letter says that "the amount prevails", and asks it to accept $10,300.00.
4. **A row at the foot that has a unit or a quantity is an item.** The import doesn't list these among the rows of the foot.
   - Ash has `3,Overheads 20%,sum,1,260,260`, and Birch `3,Overheads 5%,sum,1,70,70`. Both are frozen, with only a note on wording. The page says that Ash is the cheaper at 145.01 m3 of Dig, but with the percentages Birch still is, by $62.99.
   - Birch's `3,VAT 20%,sum,1,280,280` is in its total, and is a blank for Ash.
   - With `,Total,,110,,1300` and `,Total,,110,,1400`, where the quantities were added up too, each total is an item with a missing rate. The bidders are asked to accept $2,600.00 and $2,800.00, as "unchanged".
5. **The first bidder's wording decides which rates are questioned.** With no schedule, if Ash calls its Rock "Hard dig", its high rate isn't pointed out. If the bids change places, it is.
6. **Smaller ones.**
   - With no schedule, items 01 and 02 don't match 1 and 2, which is what a spreadsheet makes of them. At the other bidder's rate, the bids are "level to the cent" at $2,700.00.
   - `,Discount,,10,,` is "an empty discount, left out". The item form takes a lump sum called "Discount", and adds it.
   - A range of 10 to 10 isn't kept, so Rock is still likely to grow. One of 9.999 to 10 rules that out.
   - On the screen, the report cuts an item number such as "E.222.10.2" to "E.222.…". On A4, a range as long as "100.125 to 1,200,000.125 cubic metres" pushes part of the Remark column off the sheet.
