# Split the Dinner Bill

A web page that divides a restaurant bill by dragging dishes onto diners. Everyone gets an itemized slip that says whom to repay. There's no server: the bill is kept in your browser.

It's written in Stet, whose pages are experimental, and it has only been tried in Chromium.

    stet run --watch                  # serves the page, and needs Node 22.15 or later
    stet prove --thorough             # proves the rules
    stet test --thorough --scripts    # runs the tests, some of them in Chromium
    stet release                      # writes the site to site/dist

## Using it

The first visit shows a sample dinner. **New bill** starts your own.

1. Type in the dishes, or paste the whole receipt as text. Enter the tax and the tip, and seat the diners.
2. Drag each dish onto a plate, a group or Everyone. Or pick it with a tap or the keyboard, and then pick plates. Serving someone again, or pressing **+**, gives them a bigger share. Food can be dragged from one plate to another, or back to the receipt.
3. For a birthday, tap the guest's name and turn on **It's our treat**.
4. Under **Settle up**, enter who paid the restaurant. **Send** copies the repayments or a link, or prints the slips.

Ctrl+Z undoes a change, and Escape puts a dish down.

## Pasting a receipt

A line is a name and then an amount, with any kind of space between them. No reading of a receipt is always right, so the rules are simple:

- **The receipt ends at its last total.** A total is a line named Total, Grand total, Total due, Amount due or Balance due, with an amount, however it's capitalized or punctuated. A subtotal isn't one, and nor is "Total 20% 81.60" or a negative amount. Every line after the last total is shown as skipped, and adds nothing. Text with no total is read to its end.
- **Tax and gratuity go by the word.** A name with the whole word "tax" is tax, even "Tax after discount", and otherwise one with the whole word "gratuity" is tip. But any name with the whole word "total" or "subtotal" adds nothing. A line that's just named GST, HST or PST is tax too, and Tip, Service or Service charge is tip. A pasted tax or tip replaces the bill's own.
- **The reading is checked against that total.** Just above **Add to the receipt**, the dialog says what the pasted dishes, tax and tip come to. If there's a total, it says that they match, or warns with both amounts and the difference. Only the pasted lines count, and not what the bill already holds. A warning doesn't stop you from adding them.

These rules have a limit. Other lines that end in a number, such as "Check 45", are taken for dishes, apart from Table, Guests, VAT, Cash, Change, Card, Visa and Mastercard. Discounts, coupons and vouchers are skipped, and so is a dish whose name has over 60 characters. A tip that's written after the last total has to be typed in.

## The rules

These are **proved** of the arithmetic, for every bill on which it returns an answer:

- **The slips and the unclaimed dishes, with their tax and tip, add up to the bill exactly** (`reckon`).
- **Nobody pays toward a dish that they didn't share, unless they're treating someone who did** (`reckon`).
- **After the repayments, everyone has paid exactly their own share,** and the restaurant has had exactly the bill (`work_out`).
- A diner's part of a dish is less than a cent from its exact proportion. So are their tax, their tip and their part of a treat (`reckon`).
- Nobody both makes and receives a repayment. Once the bill is all claimed and exactly paid, eight diners need at most seven, and likewise for any number (`work_out`). The list isn't always the shortest possible.
- The amounts on a slip add up to its diner's share (`itemize`), and a percentage is rounded to the nearest cent (`percent_of`).

These are **proved** of any pasted text that's read and added:

- **Every line after the last total is skipped** (`read_receipt`), and the dishes, tax and tip that are added come to exactly the sum of the lines that weren't skipped (`Reading.add_to`).
- **If there's a total, then either that sum is exactly the last total, or the verdict has the exact difference** (`read_receipt`, `Reading.verdict`).

It's also **proved** that no two diners are given the same text for their badges (`monograms_of`). Each choice is checked against the earlier ones on every call, and that one is always free is only tested.

These are **only tested**:

- That the arithmetic, the reading of a receipt and the choice of badges always return an answer, and never panic.
- The short definitions that the proofs start from: the bill's total, how many shares a diner has, and who treats whom.
- That a drag, a tap, a typed amount, a pasted receipt or a link changes the bill as it should.
- Which pasted lines are totals, dishes, tax or tip, what their amounts are, and that none above the last total is missed. That the dialog shows the verdict, and keeps it in sight.
- That the page and the copied text show the right figures and badges beside the right names.
- Who gets the odd cents, saving, undo, two tabs at once, and the layout on a phone and on paper.

## Where the brief was silent

- An unclaimed dish keeps its own tax and tip, and no diner is charged for it. Until it's handed out, "Unclaimed" owes that much in the list of repayments. The restaurant is in that list too if it has had too little or too much.
- A tip that's a percentage is figured before tax.
- A guest's dishes, tax and tip are spread evenly over their hosts. Everyone is a host, even if they're seated later, unless they're taken off the list or are a guest too. A guest with no hosts pays as usual.
- An odd cent goes to whoever was rounded down the most, and people take turns at ties. Dishes, tax and tip are rounded separately, so two people who had the same can end a few cents apart.
- Dropping a dish on a group gives a share to each member who has none. Changing the group later doesn't change that dish.
- A diner can have up to 99 shares of a dish. Dragging food to a plate that would then have more is refused.
- Removing a diner removes their shares and their payment. Two diners can't be given the same name, even with other capitals or extra spaces.
- A badge has a diner's initials. If those are shared, it has their first letter and then a later letter or a number, so Sam, Sara and Sean are Sm, Sr and Se. It can change when someone is seated, renamed or removed.
- A link holds a copy of the whole bill, so anyone who has it can read it, and later changes don't reach them. One that was edited to seat two diners of one name, or to give shares to someone who isn't seated, is refused as damaged.
- A bill holds up to 30 diners, 200 dishes and 8 groups. An amount has two decimals and is under ten million. Choosing a currency only changes the symbol.
- There are no negative prices, so enter a discount by lowering the prices that it applies to.

## The code

It's all in site/src, with each file's tests and styles beside it.

- The rules have no vars or views. Read `money`, `bill`, `sharing`, `reckoning`, `settling`, `repayments` and `slips`, in that order. `pasted_text` reads a receipt, and `monograms` letters the badges.
- The state is in `dinner` (the saved bill, and undo), `serving` (the dish in hand) and `carrying` (a drag).
- The views begin at `app`.

The page uses Stet's look, icons, dialogs, toasts, menus, tooltips, shortcuts, MultiSelect, data table and undo, and the `dragging` helper of extra/sortable. It leaves out these:

- extra/sortable's lists and boards, which move a row to one place. A dish stays on the receipt, and goes to many plates.
- extra/data_table for the receipt, the slips and the repayments, which are lists with no headers and nothing to sort.
- avatar, which works out its own initials from one name, so that Sam and Sara would both be S. The badges use the look's `avatar` class.
- Tabs and panes, since a drag needs the receipt and the table in sight together, and the page scrolls as one.
