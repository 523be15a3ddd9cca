# Reviews

## 2027-01-08, at f0ccebb

I tried the released page in Chromium: ticks with copying, printing, undo, links, two tabs and full storage; damaged and older links; drags; the discount dialog; about 20 odd receipts; and a phone's width. I also made about 1,000 ticks and unticks on 120 random bills, with payments changed in between, and opened 30 diners, 200 dishes and 30 discounts at the largest prices. The slips always added up to the bill, and following them always paid each share. A tick on the largest bill took about 0.3 s.

"The dinner" is Ana's $60 steak, Ben's $40 wine and Cy's $20 pasta, and Ana paid $120.

### Bugs

1. **With Hebrew or Arabic names, the copied list shows who pays whom backward.**
   - Input: the dinner, with Ana named רות and Ben named דן. Choose Send, then "Copy who pays whom", and paste it into a text field, such as the page's own paste dialog.
   - Right: the arrow points at Ana, as it does in the page's list. This is the text that tells friends whom to pay.
   - Seen: from left to right, the line shows $40.00, Ana's name, →, and Ben's name. So the arrow points at Ben, as if Ana owed him. The same happens with an Arabic name such as عمر. The characters are in the right order, so it only shows once the text is drawn.
2. **Unticking one row moves another ticked row into its place, so the click seems to have failed.** This is minor, and undo mends it.
   - Input: in the dinner, tick Ben's $40.00. Change the wine to $50, press Rest for Ana, and tick Ben's new $10.00 row, which is second. Then untick the first row, his $40.00.
   - Right: the $10.00 row stays second. TICKET.md and README.md say that a ticked row stays in its place, and README.md lets only the unticked rows be worked out again.
   - Seen: the two rows swap, so the box under the pointer is still ticked, and is now the $10.00. Clicking it again removes that tick too, and leaves one row, Ben to Ana $50.00.

A blemish: the keyboard's focus is lost after that untick. It's lost too on tabbing out of the last Paid field, if the new amount changes the first row, and the next Tab then skips the checkboxes.

### For the owner to decide

Each of these follows README.md, and each could cost someone money or work. I saw them all.

- **A pasted payment becomes a discount, and the check says that all is well.** "Steak 60 / Wine 40 / Total 100 / Amex -50.00 / Balance due 50.00" is said to "match the receipt's total", and makes a $50 bill. If Ana had the steak and Ben the wine, and each paid $50, the list has the restaurant refund them $20 and $30, though Ana owes Ben $10. "Payment -108.00 / Amount due 0.00" likewise matches, with lines that come to $0.00.
- **A voided dish comes off everyone's food.** "Steak 60 / Wine 40 / Void Wine -40 / Total 60" matches, and charges $36 for the steak. Removing the wine, which nobody had, then makes the bill $20.
- **Removing a diner forgets money that was handed over.** In the dinner, tick Ben's $40, remove Ben, and give the wine to Cy. Cy is told to pay Ana $60, though she already has $40 of it. The message only says "Removed Ben."
- **A tick from before a change can't be put back, except by undo.** Tick Ben's $40, raise the wine to $50, and press Rest for Ana. One click on the ticked row replaces it with a $50.00 row, and a second click says that he paid $50.00.
- **A new bill or the sample replaces the only saved bill without asking, and undo doesn't outlast a reload.** That matters more now that ticks are kept for days: the next dinner loses the last one's ticks, unless its link was kept.
- **A second receipt shares the first one's coupon, and everyone shares its tip.** With Ana's $60 steak, Ben's $40 wine and 20% off the whole bill, paste "Beer 50 / Tip 10 / Total 60" and give Ben the beer. It matches, but the bill grows by $50, and Ana pays $4 of the bar's tip. Pasting the same receipt twice gets no warning either.
- **Some common names for tax and tip become dishes, and the total still matches:** "Taxes", "Tips", "CGST 2.5%" and "Optional service charge". Dropped on Everyone, they'd be split evenly, and not by what each person ordered.

## 2027-01-08, at 02fdfe1

The code is as it was for the review above, so I looked elsewhere, in the released page in Chromium: drags that are called off, by mouse and by touch; double clicks; typing and then clicking elsewhere; Ctrl+Z in fields and dialogs; the pickers by keyboard; blocked storage and a saved bill that's cut short; one link after another; and 8 to 30 diners on small screens. About 5,000 random clicks, taps, drags, keys and odd names gave no panic, and the slips always added up. On 200 random bills with uneven shares, discounts and treats, each share was within 5 cents of a model in exact fractions, and whoever should pay nothing paid nothing. A paste of 5,000 lines took 1.4 s.

### Bug

1. **Putting food back where it was lifted charges that diner for a different dish.**
   - Input: the dinner, with the wine not yet handed out. Drag the wine onto Ben. Then drag the steak off Ana's plate and over Cy's, think better of it, bring it back to the spot that it came from, and let go.
   - Right: nothing changes, and the shares stay $60, $40 and $20. Only the steak was dragged, and it ended where it began. SPEC.md says that nobody pays toward a dish that they didn't share.
   - Seen: Ana's slip gains "Wine 1/2 $20.00", so her share is $80, and Ben is told to repay $20 in place of $40. There's no message, and it's saved. Undo mends it, if someone notices.
   - It happens by mouse and by touch, at a phone's, a tablet's and a laptop's width. Letting go 8 pixels from the spot does it too, and 18 pixels away changes nothing. On the sample, drag the tiramisu onto Ben, then lift Dev's ribeye and put it back: Dev goes from $79.47 to $87.52.

Two blemishes in undo. Ctrl+Z does nothing just after a dish is typed in, while the focus is still in the form. And if you remove the wine, type a tip without leaving its field, and click the message's Undo, the message goes and the wine stays removed. The toolbar's Undo is still there for both.

### For the owner to decide

None of these breaks a rule in README.md, but each could cost someone money. I saw them all.

- **On a phone, a swipe to scroll serves a dish if it starts on the dish's picture.** On the sample at 390 by 800, swipe 60 pixels up from the tiramisu's picture. The table rises under the finger, and Ana goes from $71.34 to $87.45. A swipe down from the ribeye's gives her half of Dev's steak.
- **A pasted dish whose name says "tax" becomes the tax, and the total matches.** With "Set menu (tax incl.) 60.00 / Salad 10.00 / Wine 30.00 / Total 100.00", there's no set menu to hand out. Whoever had the salad pays $25, and the wine $75.
- **A suggested tip is charged, and the total matches.** "Steak 60 / Wine 40 / Tax 8 / Total 108 / Suggested gratuity: / 18% Tip 18.00 / Total 126.00" comes to $126.00, whatever tip was left.
- **Typing the tax and then pressing $ changes the figure.** The field starts as a percentage. In the dinner, type the receipt's 9.60 and press $, and the tax is $11.52. The same two buttons in the discount's dialog leave the figure as it was typed.
- **A receipt in another currency is taken at face value.** Pasted for a bill in dollars, "Beer €50.00 / Total €50.00" reads as $50.00, and matches.
- **If every dish costs nothing, nobody can be given the tip.** Set two claimed dishes to 0, as for a meal on the house, and leave a $20.00 tip. The page says "Every dish is claimed", and also "$20.00 is unclaimed… Hand it out before you settle."
