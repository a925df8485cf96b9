# Notes

## Rules that must always hold
1. Shares are whole numbers, and every round's holdings add up to its total.
2. A round takes no share away from anyone. Its investor gets the shares they paid for, and the reserve is at least what was required.
3. Unearned and ungranted options receive nothing in a sale.
4. Payouts add up exactly to the proceeds, and none is negative.
5. Investors get their money back or their percentage, whichever is greater, and never both.
6. What I've entered is never lost or overwritten without my being told.
7. An option is never paid more than a common share less its exercise price, apart from its owner's odd cent, and never costs its owner anything. That holds at the sale's share value. A grant may still tip the investors' choice.
8. With every exercise price zero, an earned option is paid just like a common share, in proportion.
9. A copy opens with the same entries and sale, and so the same stakes and payouts.
10. Editing or undoing in a copy never changes the file that it came from.
11. A window never overwrites a change that another window saved and it hasn't seen.
12. Nobody else can read a copy of my private table, even for a moment.

## Other rules
- A round has one investor, and its valuation is pre-money.
- A round's reserve is a percentage of the total after it, and the earlier owners pay for it.
- A round's reserve is rounded up to a whole share, and its investor's shares are rounded down.
- A reserve never shrinks in a round. Ungranted options count toward the next round's requirement.
- A grant comes out of the reserve on its date. What the reserve can't cover is newly created, and dilutes everyone.
- On one day, rounds come first, then grants, then a sale. Rounds on the same day go in the list's order, which editing a date can change.
- A grant's month ends on its start's day of the month, or on the last day of a shorter month. A part of an option isn't earned.
- Nobody leaves, and a sale doesn't speed up vesting.
- Every common share receives the share value. An earned option receives that less its grant's exercise price, or nothing if that isn't above zero.
- An amount is divided at the lowest share value that pays it all out, which is never rounded. It's zero if there's nothing to divide.
- Investors choose as one class, even if a higher price then pays one of them less.
- Investors take their money back when it ties with their percentage. If the price doesn't cover it, they share the price by what each put in.
- The investors' percentage is what their shares would receive if the whole price were divided with theirs counted as common, rounded down to a cent. It's named as a part of the price, so it's 0.00% of a sale for $0.
- The investors' turning point, above which their percentage is "about" the greater, is the price at which the exact amounts tie. It doesn't allow for rounding.
- Within a class, each owner's exact sum is rounded down. Odd cents go to those who lost most by rounding, and then to the earliest owner.
- An investor who also has common shares or earned options is paid for those beside any refund.
- Names are one owner if they differ only in case, in spaces around them, in the kind or number of spaces within them, or in characters that show nothing (Unicode's default ignorable ones). The row has the spelling of the entry that takes effect first.
- Case follows Unicode's default, so `Yılmaz` and `YILMAZ` are two owners.
- A form refuses as blank a name with only spaces and such characters, even a copy's. Such a name in a saved table still opens, and all of them are one owner, but its entry can only be edited by giving it a name.
- A change is refused if a round would have no shares before it, would buy less than one share or would leave the earlier owners nothing, or if a total of shares or cents wouldn't fit in 64 bits. That includes the cost of exercising all the table's options, earned or not.
- An exercise price is zero or more, to four decimal places. One that's blank, or missing from a file, is zero. It's held in 64 bits, so its field refuses more than about $922 trillion.
- An earned option is counted as receiving nothing if its exercise price isn't below the share value, even if both are zero.
- The sale price above which a grant receives something is the highest at which it receives exactly nothing. A fraction of a cent counts as something.
- Each grant's amounts under `o` are rounded to the nearest cent, with a half going up, so they may not add up to exactly the owner's payout.
- An owner's grants stay open as the sale or the entries change. Esc or a tab's key closes them. On Total, `o` asks for an owner.
- An owner's worth after exercise costs includes their shares. It's given if a grant that they have by the selected column has an exercise price.
- Percentages on the screen are each rounded, so a column may not add up to exactly 100.00%.
- Total stays in sight in the grid and the sale, at 80 by 24 and larger.
- A narrow terminal drops columns from the sale, and keeps the owner and the payout. Long names wrap.
- On a short terminal, a table keeps at least half the room, and the explanations under it are cut.
- A sale that's moved by months keeps its day, or takes the last day of a shorter month. Only the date that's shown is saved.
- Undo covers entries and the sale, back to when the program started. Making a copy isn't a change to undo, and earlier changes are then undone in the copy.
- The file is checked only when there's a change to save, or a copy has been written. A copy that's refused checks nothing more.
- Another program has changed the file if it holds anything but what this window opened or last wrote, even the table that's about to be saved. A file that has gone, or was changed and put back before this window looked, is saved as usual.
- A save that reports a failure is read back, since it may have taken effect. If it did, but can't be read back, it's later taken for another program's change.
- A file that isn't a valid table is left alone, and the program exits with 1.
- A copy's name is read like the one on the command line, less the spaces around it. So it starts from the folder that the program was started in, may lead anywhere, and can't be just `-`. No ending is added, and no folder is created.
- A copy never replaces a file. It's refused if its name is blank, is taken, or leads to the file that I'm working in, even before that exists. The form then says why and keeps what was typed, and I'm still in the same file.
- Any unsaved change is saved in the old file before a copy is made. If it can't be, the copy is still made, and the screen says that the old file wasn't saved.
- Everyone may read a file if its mode lets its owner, its group and others read it. That's looked at when the copy is made, through any link. A file that has gone or is out of reach counts as private, as does a pipe or a folder in its place.
- A file that has gone is saved again with mode 600, since it may have been private.
- Making a copy leaves the tab and the selection where they were.
- The line with the tabs names the file that I'm working in, without its folders. The name is shortened or dropped before a tab is.
