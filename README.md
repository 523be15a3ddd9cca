# Split the Dinner Bill

A web page that divides a restaurant bill by dragging dishes onto diners. Everyone gets an itemized slip that says whom to repay. There's no server: the bill is kept in your browser.

It's written in Stet, whose pages are experimental, and it has only been tried in Chromium.

    stet run --watch                  # serves the page, and needs Node 22.15 or later
    stet prove --thorough             # proves the rules
    stet test --thorough --scripts    # runs the tests, some of them in Chromium
    stet release                      # writes the site to site/dist

## Using it

The first visit shows a sample dinner. **New bill** starts your own.

1. Type in the dishes, or paste the whole receipt as text. Enter any discounts, the tax and the tip, and seat the diners.
2. Drag each dish onto a plate, a group or Everyone. On a touch screen, rest a finger on the dish first: one that sets off at once lifts nothing, and scrolls the page if it goes up or down. Or pick a dish with a tap or the keyboard, and then pick plates. Serving someone again, or pressing **+**, gives them a bigger share. Food can be dragged from one plate to another, or back to the receipt.
3. For a birthday, tap the guest's name and turn on **It's our treat**.
4. Under **Settle up**, enter who paid the restaurant. **Send** copies the repayments or a link, or prints the slips.
5. As friends pay back, tick their rows in **Who pays back whom**.

Ctrl+Z undoes a change, and Escape puts a dish down.

## Ticking off repayments

Each repayment between two diners has a checkbox, and a row with the restaurant or the unclaimed dishes has none. A ticked row stays in its place, struck through, and can be unticked. Ticking changes nobody's share, nothing that was paid to the restaurant, and no other row.

- **What's left.** While anything is ticked, a line under the list adds up all the unticked rows, as in "$20.00 still to pay", or says "Everyone is square" if there are none.
- **Slips and copies.** For a ticked repayment, a slip says "Paid Ana" or "Got from Ben", and its line in the copied list ends in " (paid)".
- **Ticks are part of the bill,** so they're saved, undone and sent in links. A new bill has none, even if it keeps the diners, and nor does a bill or a link from before there were ticks.
- **If the bill changes afterward, the money that was handed over still counts.** The ticket left this open. A ticked row keeps its two diners and its amount, and the unticked rows make up the difference. So if Ben has paid Ana $40.00 and his share rises to $50.00, a second row has him pay her $10.00, and if it falls to $35.00, he gets $5.00 back, from whoever still owes. Unticking a row from before such a change works out the unticked rows again.
- **A diner can't be removed while a ticked row names them,** even one that another tab has just ticked. The page says to untick those rows first. So ticked money counts until it's unticked or undone, or the whole bill is replaced.
- One list has at most 31 rows, but ticks can pile up if the bill keeps changing. A bill holds 1,000 of them, so that its sums can't overflow and a link can't stall the page.

## Discounts

**Add a discount**, below the subtotal, takes a name and an amount or a percentage up to 100%. It covers the whole bill, including dishes that are added later, or at least one chosen dish. A bill holds up to 30, and a new bill has none. The receipt names a discount's first three chosen dishes and counts the rest, as in "Steak, Wine, Pasta and 2 more". In its dialog, **Clear the dishes** unchooses them all, which takes effect when you save.

- **What comes off.** Discounts that cover fewer dishes come off first, and otherwise they go in the order added. Each works on what's left of its dishes' prices. A percentage is rounded to the nearest cent, half up, and an amount takes at most what's left. One whose chosen dishes have all been removed stays, and takes nothing. The subtotal stays at full prices.
- **Who saves.** Dishes are divided at full price. A discount is spread over its dishes in proportion to what's left of each, and each dish's saving, in receipt order, over its diners in proportion to what's left of their parts. An unclaimed dish keeps its own saving. An odd cent goes to the dish or diner that was rounded down most, then to the one that has saved least so far, then to the first.
- **Tax, tip and treats.** A percentage tax is figured after discounts. Any tax is shared by what's left of each person's dishes, or by their full prices if nothing is left of the whole bill's. The tip is figured and shared on full prices. Hosts bear a guest's portion after its discounts.

## Pasting a receipt

A line is a name and then an amount, with any kind of space between them. It ends at a newline, U+2028 or U+2029. No reading of a receipt is always right, so the rules are simple:

- **The receipt ends at its last total.** A total is a line named Total, Grand total, Total due, Amount due or Balance due, with an amount, however it's capitalized or punctuated. Its digits may be grouped, as in 1.234,50, and it may name its currency as USD, US$, CAD, AUD, NZD, EUR, GBP, INR or Rs. A subtotal isn't one, and nor is "Total 20% 81.60" or a negative amount. Every line after the last total is shown as skipped, and adds nothing. Text with no total is read to its end.
- **Tax and gratuity go by the word.** A name with the whole word "tax" is tax, even "Tax after discount", and otherwise one with the whole word "gratuity" is tip. But any name with the whole word "total" or "subtotal" adds nothing. A line that's just named GST, HST or PST is tax too, and Tip, Service or Service charge is tip. Those go by a name's Latin letters, so "服务费 Service" is tip, but "Gà sốt" is a dish.
- **A negative amount is a discount,** written as -5.00, 5.00- or (5.00), even if its name says "tax" or "tip". So is a line that says "discount", "coupon" or "voucher" and isn't tax or a gratuity. On such a line, "pre-tax" doesn't count as "tax". A pasted discount is an amount that covers just that paste's dishes, until you edit it. If a paste's discounts come to more than its dishes, or would pass the limit of 30, the whole paste is refused.
- **A second receipt adds its tax and tip.** If both the bill and the paste have a dish, a pasted tax is added to what the bill's tax came to just before, and the tax is then that sum, as an amount. If either has no dish, a pasted tax replaces the bill's. A paste with no tax leaves the bill's as it's set, so a percentage stays a percentage. All of that goes for the tip too. If a sum would pass the limit on an amount, the whole paste is refused. When a pasted tax or tip meets one on the bill that isn't zero, the dialog says beforehand whether it adds to it or replaces it. A percentage above 0% counts, even while it comes to nothing.
- **The reading is checked against that total.** Just above **Add to the receipt**, the dialog says what the pasted dishes, tax and tip come to, less the pasted discounts. If there's a total, it says that they match, or warns with both amounts and the difference. Only the pasted lines count, and not what the bill already holds. A warning doesn't stop you from adding them.
- **A total that can't be read gets a warning.** If there's no total, but a line has the whole word "total", as "Total CHF 18.00" and "Sub-total 18.00" do, the dialog quotes the last such line. It says that nothing was checked, and that any lines below it were read too. A very long line scrolls within the warning.

These rules have limits. Other lines that end in a number, such as "Check 45", are taken for dishes, apart from Table, Guests, VAT, Cash, Change, Card, Visa and Mastercard. Those labels are skipped even if their amount is negative, and so is any name with the word "total" or "subtotal", such as "Total discount". A negative line that says "gift card" or "deposit" is skipped too, since that's somebody's payment. Any other negative line is a discount, even "Amex -20.00" or "Wings (6)". But a total in brackets is still a total, and "Schnitzel 12,-" is skipped. A dish or a discount is skipped if it has no name, or one of over 60 characters. A paste with a discount and no dish is refused, even if the discount is zero. A plain space always ends a dish's name, so "Caviar 1 200,00" costs 200. A tip that's written after the last total has to be typed in. So does a dish named "牛肉 Tip", since a label beside another script counts. A paid receipt that ends in "Balance due 0.00" is checked against zero, so its last lines have to be deleted.

## Known limits

- A pasted card payment or voided dish is read as a discount, a dish whose name says "tax" as tax, and "Taxes" or "Tips" as a dish. A suggested tip above the last total is charged, and another currency is taken at face value. Each can still match the total.
- Once the bill has changed, unticking can reorder the rows, and only undo brings that tick back.
- Only one bill is saved, and undo doesn't outlast a reload.
- If every dish costs nothing, the tip stays unclaimed.

## The rules

### Proved

The proofs are about the code that works out and changes a bill. That the page asks for the right change, and shows and copies the right answer, is only tested.

**The arithmetic** gives an answer for every bill, and never panics (`work_out`). In that answer:

- **With any discounts, the slips and the unclaimed dishes, with their tax and tip, add up to the bill exactly,** and each dish's price is divided exactly once (`reckon`).
- **The savings from a discount add up to exactly what it takes off.** They go only to those who have a part of a dish that it covers, or to unclaimed dishes, and never take anyone's part of a dish below zero (`reckon`).
- Every discount comes off once, and those that cover fewer dishes go first (`in_order`). Each takes its percentage of what's left of its dishes, or its amount up to what's left, and a dish's saving is less than a cent from its exact proportion (`mark_down`).
- Those who shared a dish share its saving in proportion, to within a cent. The division is proved (`divide_savings`), but that each diner is then given their own part of it is only tested.
- **Nobody pays toward a dish that they didn't share, unless they're treating someone who did** (`reckon`). A guest who has a host pays nothing, and nor does someone who had nothing and has nobody to treat (`nobody_is_charged_for_nothing`).
- **After the repayments, ticked and unticked, everyone has paid exactly their own share,** and the restaurant has had exactly the bill. That holds even if the bill changes after a tick, since the tick keeps its amount and its two diners (`work_out`).
- Ticking a row changes no other row's names or amount (`work_out`). If the bill has changed since an earlier tick, that's only tested.
- The list has each repayment once, and says whether it's ticked (`Outcome.rows`).
- A diner's part of a dish is less than a cent from its exact proportion. So are their tax, their tip and their part of a treat, and none is negative (`reckon`). A percentage is rounded to the nearest cent (`percent_of`).
- Among the unticked rows, nobody both makes and receives a repayment, or pays the same party twice. Once the bill is all claimed and exactly paid, there are fewer of those rows than diners, so at most seven for eight (`work_out`). The list isn't always the shortest possible.

The rules below hold whenever the code gives an answer. Unless a rule says otherwise, it's only tested that the code never panics or hangs.

**A slip:**

- It lists just the dishes that its diner shared, each beside their part of that dish, then each discount that saved them something, by name, and then their tax, tip and treats. These add up to their share (`itemize`).
- It says "Pay Ana" or "Get from Ana" for just the repayments that are theirs, each with its own name and amount, and "Paid Ana" or "Got from Ana" for just those of them that are ticked (`errands`).
- Whoever does what their slip says, counting what it says is done, has then paid exactly what its lines add up to (`following_a_slip_pays_for_it`).

**A bill, and the changes to it:**

- In any bill, whether typed, saved or from a link, no two diners have the same id, or names that are the same but for capitals, and only seated diners have shares or ticks (`Bill`). A name that's typed or comes in a link is also refused if it differs from another only in how an accent was typed, in extra spaces or in invisible characters (`add_diner`, `rename_diner`, `read_bill`). That the check is made is proved, and what it ignores is only tested.
- Nobody is seated or renamed as "Restaurant" or "Unclaimed", by that same comparison (`add_diner`, `rename_diner`). A link isn't refused for already having such a diner (`read_bill`).
- Adding, changing or removing a diner, a dish, a discount, a group, a payment or a treat does just that, and leaves the rest of the bill alone. So does serving a dish or taking it back. A diner who's removed takes their shares and their payment (bill_changes.stet). Adding a diner, a dish, a discount or a group never panics.
- **No change to a bill loses or alters a tick, apart from unticking** (`Bill`). Removing a diner is refused just when a tick names them (`remove_diner`). Undo, a new bill and a link replace the whole bill, with its ticks.
- **Ticking or unticking a repayment changes nobody's share and nothing that was paid to the restaurant.** It adds or removes just that one tick (`tick`, `untick`).
- A bill refuses those changes only at a limit, for a taken or reserved name, for a discount with no dish chosen, or to keep a diner whom a tick names, and then stays as it was. The page may also refuse one if another tab has just changed the bill.
- A dish that's added is covered by just the discounts on the whole bill (`add_dish`).
- A new bill has no discounts and no ticks (`start_afresh`, `dine_again`).
- Moving food from one plate to another loses no share (`move_shares`), and a newcomer has none, is in no group and is excused from no treat (`add_diner`).
- A figure that's kept in the other unit is exactly the same figure, and there is one whenever that unit allows it (`cents_like`, `rate_like`).

**A pasted receipt:**

- **Every line after the last total is skipped, and every line above it is read,** as is every line of a text with no total (`read_receipt`). A line is still skipped if no amount is found at its end, as in "Steak 60.00 T". Finding the amounts and the totals is only tested.
- Once a line's name and amount have been found, it's charged or taken off at exactly that amount, unless its name is one of those that are listed above as skipped. No such name, and no name for a discount, tax or tip, becomes a dish, and a negative amount is never a charge. The words that the section above names count as it says (`entry_for`, `entry_for_negative`).
- The dishes are added in order and unclaimed, the tax as tax and the tip as tip. Each discount is added as an amount on just those dishes, and together they're no more than those dishes. The dishes, tax and tip, less those amounts, come to exactly the sum of the lines that weren't skipped, and the bill's own dishes, discounts, diners and ticks are left alone (`Reading.add_to`).
- If both the bill and the paste have a dish, a pasted tax or tip is added to what the bill's came to, and otherwise it replaces the bill's. A tax or tip that isn't pasted stays as it's set (`Reading.add_to`).
- A second receipt raises the bill by at least the sum of its lines (`Reading.add_to`). That isn't promised once you've typed or edited a discount, or changed the dishes under a pasted one: 20% off the whole bill comes off the second receipt too.
- **Receipts that are pasted one after another into a new bill, each with a dish, each add exactly their own sum,** discounts and all. So if they match their totals, and nothing else is changed, the bill is the sum of those totals (`Reading.add_to`, `start_afresh`, `dine_again`).
- **The check says that a paste matches only if its lines come to exactly its last total, and otherwise gives the exact difference** (`read_receipt`, `Reading.verdict`). A match doesn't show that each line was understood: a card payment that's read as a discount can match a "Balance due". With no total, the check quotes the last line that was found to say "total", if any was.

### Checked as the page runs

- A link or a saved bill is checked against `Bill`'s rules each time that it's read, and is reported as damaged or unreadable if it breaks one.
- No two diners are given the same text for their badges (`monograms_of`). That's proved, but only because each choice is checked against the earlier ones on every call.

### Only tested

- The short definitions that the proofs start from: what the dishes and the payments come to, how many shares a diner has, which dishes a discount covers, that a bill puts its discounts in order before taking them off, who treats whom, and which names are the same.
- That discounts on equally many dishes go in the order added, and what the receipt calls unused. savings_model.tests compares every saving, tax and tip with a slow model, to the cent.
- That a bill from before there were discounts or ticks opens with the same slips and repayments, and nothing ticked (older_bills.tests).
- That ticking a row leaves it in its place. Which rows have a checkbox, what a checkbox ticks, and the line under the list.
- That a scroll, or putting food back, serves nobody, and when a tax or a tip counts as just typed.
- That a drag, a tap or a typed amount asks for the right change, and that a good link or paste is accepted and a link gives back the bill that was sent.
- Splitting pasted text into lines, and a line into its words, its letters and its amount, and telling which lines are totals, say "total" or are negative. That the dialog shows the verdict, and keeps it in sight. What it says of the bill's tax and tip, that a refused paste changes nothing, and that a paste doesn't change what a typed discount on chosen dishes takes.
- That the page and the copied text show the right figures and badges beside the right names. whole_dinner.tests takes generated steps in two tabs, and checks the three main rules against what the page then shows.
- The order in which the copied list is drawn, which test/copied_list.mjs measures in Chromium. An app that ignores Unicode's isolate marks may still turn a line around.
- Who gets the odd cents, saving, undo, two tabs at once, and the layout on a phone and on paper.

## Where the brief was silent

- An unclaimed dish keeps its own tax and tip, and no diner is charged for it. Until it's handed out, "Unclaimed" owes that much in the list of repayments. The restaurant is in that list too if it has had too little or too much.
- A tip that's a percentage is figured before tax.
- If you've just typed the tax or the tip, with or without Enter, pressing the other unit keeps that figure, so 9.60% becomes $9.60. That lasts until the bill next changes, even by an undo or in another tab, or until the page is reloaded or the field refuses a figure. Otherwise the buttons convert, as they do for a figure that the other unit doesn't allow, such as $8.875 or 150%. An amount then becomes the nearest percentage up to 100%, or 0% if there's nothing to take a percentage of.
- What's typed in a field is saved when you leave it or press Enter.
- A guest's dishes, tax and tip are spread evenly over their hosts. Everyone is a host, even if they're seated later, unless they're taken off the list or are a guest too. A guest with no hosts pays as usual.
- An odd cent goes to whoever was rounded down the most, and at a tie, to whoever has been charged least so far. They don't take turns, so if Ana has a steak and then shares ten $9.99 dishes with Ben, he pays all ten odd cents. Dishes, tax and tip are rounded separately, so two people who had the same can end a few cents apart.
- Food that's carried away and let go where it was lifted changes nothing on the bill, and is then the dish in hand. A press on a plate's food that never strays more than 16 pixels, across and down together, is a tap, however slow, and serves the dish that was in hand.
- A finger has rested once it has kept within a few pixels for a quarter of a second.
- Dropping a dish on a group gives a share to each member who has none. Changing the group later doesn't change that dish.
- A diner can have up to 99 shares of a dish. Dragging food to a plate that would then have more is refused.
- Removing a diner removes their shares and their payment. A name can't be typed for two diners, even with other capitals or extra spaces. Names that only look alike, in different alphabets, are different names, so "Ana" with a Cyrillic A can sit beside Ana.
- "Restaurant" and "Unclaimed" are reserved, since the list of repayments uses them. They're compared as two diners' names are. A saved bill or a link that already has such a diner still opens. That diner keeps the name until they're renamed, even through **Keep these diners**, but can't be given another spelling of it.
- A badge has a diner's initials. If those are shared, it has their first letter and then a later letter or a number, so Sam, Sara and Sean are Sm, Sr and Se. It can change when someone is seated, renamed or removed.
- If the copied list has any right-to-left text, each of its lines gets invisible marks, so that it's drawn as payer, arrow, payee and amount from left to right, whichever way the names or the field run. A name's own isolate marks and line ends are then left out. Any other list, and a copied slip, gets no marks.
- A link holds a copy of the whole bill, so anyone who has it can read it, and later changes don't reach them. One that was edited to seat two diners of one name, or to give shares or a tick to someone who isn't seated, is refused as damaged.
- If another tab changes what an open dialog is editing, the dialog starts over with the new values. If it changes what the paste dialog should have said of the tax or the tip, the paste waits for a second press. A tick is refused if another tab has just changed the bill, so that the same money isn't ticked twice.
- A bill holds up to 30 diners, 200 dishes and 8 groups. An amount has two decimals and is under ten million. Choosing a currency only changes the symbol.
- The receipt and the slips list discounts in the order that they come off. Editing one keeps its place in the order added. Only dishes that are still on the receipt count as covered, so a discount on every dish ties with one on the whole bill.
- What a dish or a diner "has saved so far" counts every earlier discount, and a diner's earlier dishes in this one.
- The unclaimed dishes get a slip even if discounts leave nothing of them to pay.
- A discount may be zero. One whose dishes have all been removed can't be edited without giving it a dish or the whole bill.

## The code

It's all in site/src, with each file's tests and styles beside it. The script in test/ needs `chromium` on the PATH, or CHROME_PATH passed by `--script-env`.

- The rules have no vars or views. Read `money`, `bill`, `bill_changes`, `sharing`, `prices`, `discounts`, `reckoning`, `settling`, `repayments` and `slips`, in that order. `pasted_text` reads a receipt, `fixed_discounts` proves that its discounts come off whole, `monograms` letters the badges, and `text_direction` keeps a copied line in order.
- The state is in `dinner` (the saved bill, and undo), `serving` (the dish in hand) and `carrying` (a drag).
- The views begin at `app`.

The page uses Stet's look, icons, dialogs, toasts, menus, tooltips, shortcuts, MultiSelect, data table and undo, and the `dragging` helper of extra/sortable. It leaves out these:

- extra/sortable's lists and boards, which move a row to one place. A dish stays on the receipt, and goes to many plates.
- extra/data_table for the receipt, the slips and the repayments, which are lists with no headers and nothing to sort.
- avatar, which works out its own initials from one name, so that Sam and Sara would both be S. The badges use the look's `avatar` class.
- Tabs and panes, since a drag needs the receipt and the table in sight together, and the page scrolls as one.
