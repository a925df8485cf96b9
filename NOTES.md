# Notes

## Rules that must always hold
1. Shares are whole numbers, and every round's holdings add up to its total.
2. A round takes no share away from anyone. Its investor gets the shares they paid for, and the reserve is at least what was required.
3. Unearned and ungranted options receive nothing in a sale.
4. Payouts add up exactly to the proceeds, and none is negative.
5. Investors get their money back or their percentage, whichever is greater, and never both.
6. What I've entered is never lost or overwritten without my being told.
7. An option is never paid more than a common share less its exercise price, apart from its owner's odd cent, and never costs its owner anything. That holds at the sale's share value. A grant may still tip the investors' choice.
8. With every exercise price zero, an earned option is paid just like a common share, in proportion.
9. A copy opens with the same entries and sale, and so the same stakes and payouts.
10. Editing or undoing in a copy never changes the file that it came from.
11. A window never overwrites a change that another window saved and it hasn't seen.
12. Nobody else can read a copy of my private table, even for a moment.

## Other rules
**Entries**
- A round tops up the reserve only until it's worth its part of the post-money valuation, rounded up to a whole share. Ungranted options count toward that, and a reserve never shrinks in a round. The investor's shares are rounded down.
- A grant comes out of the reserve on its date. What the reserve can't cover is newly created, and dilutes everyone.
- On one day, rounds come first, then grants, then a sale.
- A grant's month ends on its start's day of the month, or on the last day of a shorter month. A part of an option isn't earned. Nobody leaves, and a sale doesn't speed up vesting.
- A change is refused only if a round would have no shares before it, would buy less than one share or would leave the earlier owners nothing, or if a total of shares or cents wouldn't fit in 64 bits. That includes the cost of exercising every option.
- An exercise price is from zero to about $922 trillion, to four decimal places. One that's blank, or missing from a file, is zero.
- An owner's row has the spelling of the entry that takes effect first. Spaces around a name don't count, nor does their kind. Case and the characters that show nothing follow Unicode's defaults, so `Yılmaz` and `YILMAZ` are two owners.
- A form refuses as blank a name that shows nothing, even a copy's. Such names in a saved table still open, as one owner, but their entries can only be edited by giving them a name.

**A sale**
- The share value is the lowest that pays out all of an amount, and is never rounded. It's zero if there's nothing to divide. If nobody has a share or an earned option, the sale is refused.
- The investors' choice binds them all, even if a higher price then pays one of them less. At a tie they take their money back, and if the price doesn't cover that, they share it by what each put in. Their common shares and earned options are paid beside any refund.
- Their percentage is rounded down to a cent, and is named as a part of the price, so it's 0.00% of a sale for $0. Their turning point is the price at which the exact amounts tie.
- Within a class, each owner's exact sum is rounded down. Odd cents go to those who lost most by rounding, and then to the earliest owner.
- An earned option counts as receiving nothing if its exercise price isn't below the share value, even if both are zero. The sale price that a grant needs is the highest at which it receives nothing, and a fraction of a cent counts as something.
- A sale that's moved by months keeps its day, or takes the last day of a shorter month. Only the date that's shown is saved.

**The screens**
- Percentages, and each grant's amounts under `o`, are rounded one by one, with a half going up, so they may not add up exactly.
- An owner's grants stay open as the sale or the entries change, and a tab's key closes them. On Total, `o` asks for an owner.
- An owner's worth after exercise costs includes their shares. It's given if a grant that they have by the selected column has an exercise price.
- Total stays in sight at 80 by 24 and larger, and long names wrap. A narrow terminal drops the sale's columns down to the owner and the payout, and shortens the file's name, which has no folders, before a tab. A short one keeps half its room for the table, and cuts the explanations.
- Undo covers entries and the sale, back to when the program started. Making a copy isn't a change, so it keeps the tab, the selection and all that there is to undo.

**Files**
- A file that isn't a valid table is left alone, and the program exits with 1.
- Another program has changed the file if it holds anything but what this window opened or last wrote, even the table that's about to be saved. One that was changed and put back before this window looked is saved as usual. One that has gone is saved again, with mode 600.
- A save that reports a failure is read back, since it may have taken effect. If it did, but can't be read back, it's later taken for another program's change.
- A copy's name is read like the one on the command line, less the spaces around it, so it can't be just `-`. No ending is added, and no folder is created. It's refused if it leads to the current file, even before that exists. A refused copy keeps its form, with the reason and what was typed, and leaves me in the same file.
- Any unsaved change is saved in the old file before a copy is tried. If it can't be, the copy is still made, and the screen says so. The old file is otherwise only checked once the copy has been written.
- Everyone may read a file if its mode, seen through any link when the copy is made, lets its owner, its group and others read it. A file that has gone or is out of reach counts as private, as does a pipe or a folder in its place.
