# Reviews

## 2027-01-09, at 1526fa7

I read the code and its claims, and drove the page, mostly in Chromium. I tried about 80 imports with odd feet, totals, quotation marks and repeated content, and files with a byte-order mark or CR line ends. I also tried entering things twice, changing an earlier entry, Undo, a reload, full storage, the print styles with 300 items, the download, the largest prices and quantities, and 400 random steps. None panicked. With 2,000 items and 4,000 slips, importing, settling and reporting took seconds. On 30 random tenders with slips, altered quantities, markups and discounts, every total, letter's total and break-even shown agreed with a separate model in exact fractions.

Below, bids have the headings `Item,Description,Unit,Quantity,Rate,Amount`. There's no schedule and the rate prevails, unless it says otherwise. Each case changes or adds to these rows:
- Ash, the first bid, has `1,Dig,m3,100,10,1000` and `2,Rock,m3,10,30,300`, which come to $1,300.00.
- Birch has `1,Dig,m3,100,12,1200` and `2,Rock,m3,10,20,200`, which come to $1,400.00.

### Bugs, worst first

**1. A slip in a lump-sum discount goes unnoticed, and the wrong bid is named low.**
- Input: Ash has `,Total,,,,1300`. Birch has `3,Discount,sum,1,150,15` and `,Total,,,,1385`.
- Right: 1 × $150.00 isn't $15.00. SPEC.md has the page find slips and correct both bids under one policy. So it's an irregularity, and with the rate prevailing Birch is low at $1,250.00. A refusal would do too. This layout is the one that the page's own refusal tells people to use.
- Seen: the discount is $15.00 under either rule, and Ash is "$85.00 cheaper". Settle says that "the arithmetic is right to the cent", and Birch's bid "raises no questions". Nothing mentions the 150. If Birch's total is 1250, its letter says that "the rate prevails", and asks it to accept $1,385.00. With `3,Discount,sum,1,150,0.00`, the discount is $0.00.

**2. A discount of 2½% is frozen, so a scenario that's said to reverse the ranking doesn't.**
- Input: Birch has `,Discount 2½%,,,,35` and `,Total,,,,1365`.
- Right: a discount is "a percentage if it has one" (README.md). So either it's read as `2.5%` is, with Dig's break-even at 61.76 m3, or it's refused as `2 1/2%` is.
- Seen: the import lists "a fixed discount of $35.00", with no warning or irregularity. The page says that Birch is $0.02 cheaper at 67.49 m3 of Dig. Ash is still $9.73 cheaper there, at $974.90 against $984.63. `3,Discount 2½%,%,,,` is "an empty discount, left out".

**3. Once a blank's price is entered, its bidder may never be asked to accept the total.**
- Input: Birch's Rock is `2,Rock,m3,10,,`, and it states no total. Its letter says "You will be asked separately to accept it in writing." Edit Rock, and enter Birch's rate of 20 and amount of 200.
- Right: README.md says "If the bidder gives a price, enter it, and the letter has the total." That's $1,400.00, where the amounts in the bid came to $1,200.00.
- Seen: "This bid raises no questions." There's no total to accept, and nothing to copy.

**4. The form takes a repeated markup, and it's charged twice.**
- Input: Ash has `3,Overheads,%,,20,260` and Birch `3,Overheads,%,,5,70`. In Line up, add a markup with the same number, name and figures.
- Right: it's refused. README.md says "The forms refuse what an import would", and an import says "Ash lists “3 Overheads” twice".
- Seen: it's saved. The totals go from $1,560.00 and $1,470.00 to $1,872.00 and $1,543.50, and each letter asks about a slip in "3 Overheads". (The item form takes a second "2 Rock" too, though README.md promises nothing there.)

### For the owner to decide

Each follows a rule or a gap that README.md gives, and each could hurt. The import does list what it took each row of a foot for.

1. **One word in a name decides what a row is,** and that can change the low bidder.
   - Birch has `,Total,,,,1400` and `,Tender sum after discount,,,,1260`. That's a fixed discount of $1,260.00, so Birch is low at $140.00, with no irregularity.
   - Birch has `,Overheads 10% (excl. VAT),,,,140` and `,Total,,,,1540`. Both are left out, as tax and a sum below it, so Birch is $1,400.00, with no irregularity.
   - Birch has `,Subtotal,,,,1400`, `,Discount 10% on total,,,,140` and `,Total,,,,1260`. The discount is a subtotal, so Ash is low, and Birch is asked to accept $1,400.00. `Overheads 10% on subtotal` and `3,Total station survey,,,,500` are lost in the same way.
   - The schedule and both bids have `3,Fence at discount store,sum,1`, at 500 from Ash and 100 from Birch. It comes off, so Ash is low at $800.00, where Birch is really low at $1,500.00.
   - `,Less 10%,,,,140` and `,Rebate,%,,10,140` are markups, and so are added. `,Discount (%),,,10,` is $10.00 off.
2. **A letter can call a total with VAT "before tax".** Birch has `,Total incl VAT,,,,1680`, or else `,Subtotal,,,,1400`, `,VAT 20% on total,,,,280` and `,Grand total,,,,1680`. It's told "You submitted a total of $1,680.00 before tax", and that its corrected total is "$280.00 less". A section's total that's taken for the bid's is quoted as submitted too.
3. **A bid can be ranked on a total that its bidder is never asked to accept.** Ash has `3,Night working,LS,1,500,500`, and Birch `,Total,,,,1400`. Settled at the other bidder's rate, Birch is $1,900.00, and its bid "raises no questions". The panel is told that the item was left out, but gets no warning about the total.
4. **What the panel types goes into a letter as the bidder's own.** Ash has `3,Night working,LS,1,50,50`, Birch has `,Total,,,,1400`, and the panel enters Ash's figures for Birch. Birch is told that its amounts add up to $1,450.00, which gives away Ash's $50.00.
5. **Renumbered rows can still come in.** With a schedule of Dig and Rock, and Birch as `1,Hard rock,m3,10,20,200` and `2,Digging,m3,100,12,1200`, Birch is asked to accept $2,120.00. Ash's `3,Overheads,%,,10,130` and Birch's `4,Overheads,%,,5,70` are two markups, with no note. At the other bidder's rate, each bid pays both: $1,501.50 and $1,617.00.
6. **Ditto marks in a hand-written CSV lose a row.** Both bids have `3,Kerb,m,5,2,10`, then `4,",m,5,2,10` from Ash or `4,",m,5,20,100` from Birch, then `5,",m,5,4,20`. Item 4's prices vanish, with no irregularity and only a note on wording.
7. **Smaller ones.**
   - The discount form takes "Discount 10%" with an amount of 140 as fixed, and drops the 10% from its name without a word. An import reads it as 10%.
   - With Ash's Rock at an amount of 3000, and `,Discount,,,,2000`, Ash is asked to accept −$700.00.
   - A bid with only rates can't have a fixed discount, which is refused as "larger than the amounts above it".
   - "Rate (CAD)" is compared with "Rate (AUD)", and a quantity of "1.200" in a file with semicolons is 1.2.
