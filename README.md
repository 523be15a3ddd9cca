# Split the Dinner Bill

This web page divides a restaurant bill among friends. You enter the receipt and drag each dish onto whoever had it. The page shares out the tax and the tip, and gives everyone an itemized slip that says whom to repay. It has no server, and keeps the bill in your browser.

It makes three promises, and [all three are proved](#what-is-proved-and-what-is-only-tested):

- The slips and any unclaimed dishes add up to the bill exactly.
- Nobody pays toward a dish that they didn't share, unless they're treating someone who did.
- After the repayments, everyone has paid exactly their own share, and the restaurant has had exactly the bill.

## Starting it

The page is written in Stet. You need `stet`, and Node 22.15 or later. Run this in the project's folder, and open the address that it prints:

    stet run --watch

To publish the page, run `stet release`, which writes the site to site/dist. That folder has to be served by a web server, since the page won't work if you open its index.html as a file.

## Splitting a bill

The first visit shows a sample dinner. To try a lunch for three instead, follow these steps.

1. Press **New bill**, and choose **Start from scratch**.
2. Press **Paste a whole receipt**, and paste the lines below. The dialog says that they come to $66.00 and match the receipt's total, so press **Add to the receipt**. You could also have typed in the dishes one at a time.

       Pizza 30.00
       Wine 18.00
       Cake 12.00
       Tax 6.00
       Total 66.00

3. Type `20` beside **Tip**, and press Enter. That's 20%, so the total is now $78.00.
4. Type `Ana, Ben, Cy` in the field below the table, and press **Seat them**.
5. Drag the pizza onto Ana's plate twice, since she had two thirds of it, and onto Ben's once. Drag the wine onto Ben's plate and onto Cy's, and the cake onto Cy's. Their slips now have these figures:

   | Diner | Pizza | Wine | Cake | Tax | Tip | Share |
   |-|-:|-:|-:|-:|-:|-:|
   | Ana | $20.00 | | | $2.00 | $4.00 | **$26.00** |
   | Ben | $10.00 | $9.00 | | $1.90 | $3.80 | **$24.70** |
   | Cy | | $9.00 | $12.00 | $2.10 | $4.20 | **$27.30** |

6. Under **Settle up**, enter `50` as what Ana paid the restaurant, and press **Rest** beside Ben, who paid the other $28.00. The list says that Cy pays Ana $24.00 and Ben $3.30.
7. Suppose that it's Cy's birthday. Click Cy's name at the table, turn on **It's our treat**, and save. The shares become $39.65, $38.35 and $0.00, and the only repayment is $10.35 from Ben to Ana.
8. Press **Send** to copy the repayments or a link, or to print the slips. When Ben has paid, tick his row, and the page says "Everyone is square".

## The rules

### Diners

- Two diners can't have the same name. Capitals, extra spaces, invisible characters and how an accent was typed don't make names different. Names that only look alike are different, so "Ana" with a Cyrillic A can sit beside Ana.
- "Restaurant" and "Unclaimed" are reserved, by that same comparison, since the list of repayments uses them. A saved bill or a link that already has such a diner still opens. That diner keeps the name until they're renamed, even through **Keep these diners**, but can't be given another spelling of it.
- A newcomer has no shares, and is in no group. Removing a diner removes their shares and their payment.
- Each diner has a different badge, with their initials. If those are shared, it has their first letter and then a later letter or a number, so Sam, Sara and Sean are Sm, Sr and Se. It can change when someone is seated, renamed or removed.

### Handing out dishes

- You can drag a dish onto a plate, a group or Everyone. You can also pick it up with a tap or the keyboard, and then pick plates. Escape puts it down.
- Serving someone again, or pressing **+**, gives them one more share. A dish is divided in proportion to its shares.
- Dropping a dish on a group gives a share to each member who has none. Changing the group later doesn't change that dish.
- Food can be dragged back to the receipt, or to another plate, which gets all of the first plate's shares of it.
- Food that's carried away and let go where it was lifted changes nothing on the bill, and is then the dish in hand.
- A press on a plate's food that never strays more than 16 pixels, across and down together, is a tap, however slow. It serves the dish that was in hand.
- A finger has to rest on a dish to lift it, by keeping within a few pixels for a quarter of a second. One that sets off at once lifts nothing, and scrolls the page if it goes up or down.
- An unclaimed dish keeps its own saving, tax and tip, and no diner is charged for it. The unclaimed dishes get a slip, even if discounts leave nothing of them to pay.

### Tax, tip and treats

- A percentage tax is figured after discounts. Any tax is shared in proportion to what's left of each person's dishes, or to their full prices if nothing is left of the whole bill's.
- The tip is figured and shared on full prices, before tax.
- If you've just typed the tax or the tip, with or without Enter, pressing the other unit keeps that figure, so 9.60% becomes $9.60. That lasts until the bill next changes, even by an undo or in another tab, or until the page is reloaded or the field refuses a figure.
- Otherwise the % and $ buttons convert, as they do for a figure that the other unit doesn't allow, such as $8.875 or 150%. An amount then becomes the nearest percentage up to 100%, or 0% if there's nothing to take a percentage of.
- A guest's dishes, after their discounts, and their tax and tip are spread evenly over their hosts. Everyone is a host, even if they're seated later, unless they're taken off the list or are a guest too. A guest with no hosts pays as usual.

### Discounts

- **Add a discount** takes a name, and an amount or a percentage from 0 to 100. In its dialog, pressing the other unit always keeps the figure.
- A discount covers either the whole bill, including dishes that are added later, or at least one chosen dish. **Clear the dishes** unchooses them all, which takes effect when you save.
- Discounts that cover fewer dishes come off first, and otherwise they go in the order added. Editing one keeps its place in the order added. Only dishes that are still on the receipt count, so a discount on every dish ties with one on the whole bill. Adding a dish, by typing or by pasting, breaks that tie, and so can change what each of them takes.
- Each discount works on what's left of its dishes' prices, and an amount takes at most what's left. The subtotal stays at full prices.
- Dishes are divided at full price. A discount is then spread over its dishes in proportion to what's left of each. Each dish's saving, in receipt order, is spread over its diners in proportion to what's left of their parts.
- A discount whose chosen dishes have all been removed stays, and takes nothing. It can't be edited without giving it a dish or the whole bill.
- The receipt and the slips list discounts in the order that they come off. The receipt names a discount's first three chosen dishes and counts the rest, as in "Steak, Wine, Pasta and 2 more".

### Rounding

- A percentage is rounded to the nearest cent, half up.
- When an amount is divided, an odd cent goes to whoever was rounded down the most. At a tie, it goes to whoever has been charged least so far. Odd cents don't take turns, so if Ana has a steak and then shares ten $9.99 dishes with Ben, he pays all ten.
- For a saving, a tie goes to the dish or the diner that has saved least so far, and then to the first. That counts every earlier discount, and a diner's earlier dishes in this one.
- Dishes, tax and tip are rounded separately, so two people who had the same can end a few cents apart.

### Slips and repayments

- A slip lists just the dishes that its diner shared, each beside their part of it. Then it lists each discount that saved them something, and their tax, tip and treats. These lines add up to their share.
- A slip says "Pay Ana" or "Get from Ana" for each of its diner's repayments, or "Paid Ana" or "Got from Ana" once that is ticked.
- The list of repayments has each one once. "Unclaimed" owes for the unclaimed dishes until they're handed out, and the restaurant is in the list if it has had too little or too much.
- Among the unticked rows, nobody both makes and receives a repayment, or pays the same party twice. Once the bill is all claimed and exactly paid, there are fewer of those rows than diners.
- If the copied list has any right-to-left text, each of its lines gets invisible marks, so that it's drawn as payer, arrow, payee and amount from left to right, whichever way the names or the field run. A name's own isolate marks and line ends are then left out. Any other list, and a copied slip, gets no marks.

### Ticking off repayments

- Only a repayment between two diners has a checkbox. A ticked row stays in its place, struck through, and can be unticked. In the copied list, its line ends in " (paid)".
- Ticking changes nobody's share, nothing that was paid to the restaurant, and no other row.
- While anything is ticked, a line under the list adds up all the unticked rows, as in "$20.00 still to pay", or says "Everyone is square" if there are none.
- Ticked money counts until it's unticked or undone, or the whole bill is replaced. If the bill changes, a ticked row keeps its two diners and its amount, and the unticked rows make up the difference. So if Ben has paid Ana $40.00 and his share rises to $50.00, a second row has him pay her $10.00. If it falls to $35.00, he gets $5.00 back, from whoever still owes. Unticking a row from before such a change works out the unticked rows again.
- A diner can't be removed while a ticked row names them, even one that another tab has just ticked. The page says to untick those rows first.

### Pasting a receipt

A line is a name and then an amount, with any kind of space between them. It ends at a newline, U+2028 or U+2029. No reading of a receipt is always right, so these rules are simple, and [Limits](#limits) says where they go wrong.

**Which lines are read**

- The receipt ends at its last total, and every line after that is shown as skipped. Text with no total is read to its end.
- A total is a line named Total, Grand total, Total due, Amount due or Balance due, with an amount, however it's capitalized or punctuated. Its amount may be in brackets, its digits may be grouped, as in 1.234,50, and it may name its currency as USD, US$, CAD, AUD, NZD, EUR, GBP, INR or Rs. A subtotal isn't one, and nor is "Total 20% 81.60" or an amount with a minus.

**What a line is**

The first of these that fits a line decides. A label is a name's Latin letters, so "服务费 Service" has the label Service, but "Gà sốt" isn't GST.

1. A line is skipped if no amount is found at its end, or if its name has the whole word "total" or "subtotal", as "Total discount" does. So is one that's labeled as a total, or as Table, Guests, VAT, Cash, Change, Card, Visa or Mastercard.
2. A negative amount, written as -5.00, 5.00- or (5.00), is a discount, even if its name says "tax" or "tip". But if it says "gift card" or "deposit", it's somebody's payment, and is skipped.
3. A name with the whole word "tax" is tax, even "Tax after discount". "Pre-tax" doesn't count on a line that rule 5 fits.
4. A name with the whole word "gratuity" is tip.
5. A name that says "discount", "coupon" or "voucher" is a discount.
6. The labels GST, HST and PST are tax, and Tip, Service and Service charge are tip.
7. Any other line is a dish.

A dish or a discount is skipped if it has no name, or one that's too long.

**The check against the total**

- Just above **Add to the receipt**, the dialog says what the pasted dishes, tax and tip come to, less the pasted discounts. What the bill already holds doesn't count.
- If there's a total, the dialog says that they match, or warns with both amounts and the difference. A warning doesn't stop you from adding the lines.
- If there's no total, but a line has the whole word "total", as "Total CHF 18.00" and "Sub-total 18.00" do, the dialog quotes the last such line. It says that nothing was checked, and that any lines below it were read too. A very long line scrolls within the warning.

**What's added to the bill**

- The dishes go after the bill's own, in order and unclaimed. A pasted discount is an amount that covers just that paste's dishes, until you edit it.
- If both the bill and the paste have a dish, a pasted tax is added to what the bill's tax came to just before, and the tax is then that sum, as an amount. If either has no dish, a pasted tax replaces the bill's. A paste with no tax leaves the bill's as it's set, so a percentage stays a percentage. All of that goes for the tip too.
- When a pasted tax or tip meets one on the bill that isn't zero, the dialog says beforehand whether it adds to it or replaces it. A percentage above 0% counts, even while it comes to nothing.
- The whole paste is refused if its discounts come to more than its dishes, if it has a discount and no dish, even a discount of zero, or if the bill would pass one of its limits.

### Changing, saving and sending a bill

- What's typed in a field is saved when you leave it or press Enter. Ctrl+Z undoes a change.
- Each change does just what it says, and leaves the rest of the bill alone. It's refused only at a limit or by one of these rules, and the bill then stays as it was.
- Ticks are part of the bill, so they're saved, undone and sent with it. Undo, a new bill and a link each replace the whole bill. A new bill has no discounts and no ticks, even if it keeps the diners. A bill or a link that lists no discounts or ticks opens with none.
- A link holds a copy of the whole bill, so anyone who has it can read it, and later changes don't reach them. One that was edited to seat two diners of one name, or to give shares or a tick to someone who isn't seated, is refused as damaged.
- If another tab changes what an open dialog is editing, the dialog starts over with the new values. If it changes what the paste dialog should have said of the tax or the tip, the paste waits for a second press. Saving a dialog or ticking a row is refused if another tab has just changed the bill, so that no work is lost and the same money isn't ticked twice.
- Choosing a currency only changes the symbol.

## Limits

**Sizes**

- A bill holds up to 30 diners, 200 dishes, 8 groups, 30 discounts and 1,000 ticks. One list has at most 31 repayments, but ticks can pile up if the bill keeps changing.
- A diner can have up to 99 shares of a dish, and dragging food to a plate that would then have more is refused.
- An amount has two decimals, and is under ten million. A name has at most 60 characters.

**Receipts that are misread**

A receipt can be misread and still match its total, so look over the dialog's preview.

- A card payment or a voided dish is read as a discount, as "Amex -20.00" is. So is "Wings (6)".
- "Check 45", "Taxes 1.50" and "Tips 3.00" are read as dishes. A dish whose name says "tax" is read as tax, and one named "牛肉 Tip" as tip.
- "Steak 60.00 T", "Schnitzel 12,-" and "Wine 1.200,00" are skipped. A plain space always ends a dish's name, so "Caviar 1 200,00" costs 200.
- A suggested tip above the last total is charged, and a real tip below it has to be typed in.
- A paid receipt that ends in "Balance due 0.00" is checked against zero, so its last lines have to be deleted.
- Another currency is taken at face value.

**Other limits**

- A very slow scroll that starts on a dish counts as a rest, so it lifts the dish and could serve it.
- The list of repayments isn't always the shortest possible.
- Once the bill has changed, unticking can reorder the rows, and only undo brings that tick back.
- If every dish costs nothing, the tip stays unclaimed.
- Only one bill is saved, and undo doesn't outlast a reload.
- An app that ignores Unicode's isolate marks may still turn a copied line around.
- Stet's pages are experimental, and this one has only been tried in Chromium.

## What is proved, and what is only tested

A proved rule holds for every possible bill, and the compiler checks that. A tested rule has only been tried on examples, many of them generated. The proofs cover working out a bill and changing it. That the page asks for the right change, and then shows and copies the right answer, is only tested.

### Proved

- **The three promises** hold with any discounts, and even if the bill changes after a tick. Each dish is paid for exactly once. A guest who has a host pays nothing, and nor does someone who had nothing and treats nobody.
- **Every part is fair.** A diner's part of a dish, the tax, the tip or a treat is less than a cent from its exact proportion, and is never negative. A percentage is rounded as described.
- **Discounts** each come off once, those on fewer dishes first, and take the right amount. The savings add up to exactly that, and a dish's saving is less than a cent from its exact proportion. They go only to the covered dishes and those who had them, and never take anyone's part below zero.
- **Slips** have just the lines and the repayments described above, with the right names and amounts. Whoever does what their slip says, counting what it says is done, has then paid exactly what its lines add up to.
- **The list of repayments** has each one once, rightly marked as ticked or not, and its unticked rows keep the rules above.
- **Ticks** are never lost or altered by a change to the bill, apart from unticking. Ticking or unticking adds or removes just that one tick, and changes no share or payment. Ticking changes no other row, so long as the bill hasn't changed since an earlier tick. Removing a diner is refused just when a tick names them.
- **Changes** to a diner, a dish, a share, a discount, a group, a payment or a treat do just what they say, and are refused only as described. A dish that's added is covered by just the discounts on the whole bill, and a new bill has no discounts or ticks.
- **Diners** are never confused. No bill has two with the same id, or with names that differ only in capitals, and only seated diners have shares or ticks. A typed name is always checked against the other diners' and the reserved ones, and a name in a link against the other diners'.
- **A figure that's kept in the other unit** of the tax or the tip is exactly the same figure, and there is one whenever that unit allows it.
- **A pasted receipt is read** down to its last total and no further. Once a line's name and amount have been found, it counts at exactly that amount, as its name says, or is skipped for one of the reasons given. The check says that the lines match only if they come to exactly that total, and otherwise gives the exact difference. With no total, it quotes the last line that was found to say "total".
- **A paste adds** just its dishes, discounts, tax and tip, as described, and they come to exactly the sum that was checked. Receipts that each have a dish, and are pasted one after another into a new bill, each raise it by exactly their own sum.
- **A second receipt** that has a dish raises the bill by at least its sum, whatever tax and tip you've typed. That isn't promised once you've typed or edited a discount, or changed the dishes under a pasted one. For instance, 20% off the whole bill comes off the second receipt too.

Working out the shares and the repayments is also proved to give an answer for every bill. Adding a diner, a dish, a discount, a group or a tick is proved never to crash. For the rest, the rule holds whenever there's an answer, and it's only tested that there always is one.

### Checked as the page runs

- A link or a saved bill is checked each time that it's read, and is reported as damaged or unreadable if it breaks one of a bill's rules.
- No two diners get the same badge, because each badge is checked against the earlier ones as it's chosen.

### Only tested

- **The definitions that the proofs start from** are tested. They say what the dishes and the payments come to, how many shares a diner has, which dishes a discount covers, who treats whom, and which names are the same.
- **The details of discounts** are compared with a slow model, to the cent. Those are that a bill puts them in order before taking them off, that a tie goes by the order added, and that each diner is given their own part of a saving. Who gets the odd cents, and what the receipt calls unused, are tested too.
- **Finding things in pasted text** is tested: its lines, words and amounts, and which lines are totals, say "total" or are negative. So is what the dialog shows, that it keeps a warning in sight, and that a good paste is accepted and a refused one changes nothing.
- **A paste leaves alone what the bill's own discounts take,** so long as none of them is on the whole bill. If one is, even a discount on chosen dishes can take a different amount afterward.
- **The controls** are tested to ask for the right change. That covers drags, taps, scrolls, putting food back, typed amounts, when a figure counts as just typed, and the checkboxes.
- **What's shown and copied** is tested to have the right figures and badges beside the right names, with ticked rows in their places and the right line under them. One test takes generated steps in two tabs, and checks the three promises against what the page then shows. Another measures the order in which Chromium draws the copied list.
- **Saving, undo, links and two tabs at once** are tested. So is the layout on a phone and on paper, and that a bill which lists no discounts or ticks opens with the slips and repayments that it had.

## The code

    stet prove --thorough             # proves the rules
    stet test --thorough --scripts    # runs the tests, some of them in Chromium

The script in test/ needs `chromium` on the PATH, or CHROME_PATH passed by `--script-env`. The rest is in site/src, where each file has its tests and styles beside it.

- The rules have no vars or views, and each claim is beside the function that it's about. Read `money`, `bill`, `bill_changes`, `sharing`, `prices`, `discounts`, `reckoning`, `settling`, `repayments` and `slips`, in that order. `monograms` letters the badges, and `text_direction` keeps a copied line in order.
- `pasted_text` reads a receipt, with `pasted_amounts` to find each amount and `pasted_names` to say what each name means. `pasted_changes` adds it to the bill, and `pasted_sums` proves what that does to the total.
- The state is in `dinner` (the saved bill, and undo), `serving` (the dish in hand) and `carrying` (a drag).
- The views begin at `app`. The forms share `edit_dialog`, `pickers` and `number_fields`.

The page uses Stet's look, icons, dialogs, toasts, menus, tooltips, shortcuts, MultiSelect, data table and undo, and the `dragging` helper of extra/sortable. It leaves out these parts:

- extra/sortable's lists and boards move a row to one place, but a dish stays on the receipt and goes to many plates.
- extra/data_table isn't used for the receipt, the slips or the repayments, which have no headers and nothing to sort.
- avatar works out its own initials from one name, so Sam and Sara would both be S. The badges use the look's `avatar` class.
- Tabs and panes don't fit, since a drag needs the receipt and the table in sight together, and the page scrolls as one.
