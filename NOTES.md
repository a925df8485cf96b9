# Notes

## Open questions
- **Do options have an exercise price?** The spec names none, so an earned option is paid like a share. A real holder would get less, by the cost of exercising.
- **Is a round's valuation before or after its investment?** It's taken as before (pre-money).
- **Who pays for the reserve?** As in most term sheets, it's a percentage of the total after the round, and only the earlier owners are diluted by it.
- **Can investors choose separately in a sale?** The spec has a single class, so they all choose together, by what the class gets. When it takes its percentage, an investor who paid a high price can get less than they put in. In the example, sold on 2027-01-08, Birch Capital gets $8m at a price of $22m, but $6.6m at $23m. If each round chose for itself, nobody would give up a refund for less.
- **Can a round have several investors?** It has one. Two rounds on the same day aren't the same thing: $1m each at $8m gives them 9.88% and 11.11%, where one shared round would give each 10%.
- **Should the program watch its file?** It only looks when it has a change to save. If something else overwrites or deletes the file after the last save, quitting says nothing. A check at quitting would also complain whenever a second copy had added to the table.

## Rules that must always hold
1. Shares are whole numbers, and every round's holdings add up to its total.
2. A round takes no share away from anyone. Its investor gets the shares they paid for, and the reserve is at least what was required.
3. Unearned and ungranted options receive nothing in a sale.
4. Payouts add up exactly to the proceeds, and none is negative.
5. Investors get their money back or their percentage, whichever is greater, and never both.
6. What I've entered is never lost or overwritten without my being told.

## Other rules
- A round's reserve is rounded up to a whole share, and its investor's shares are rounded down.
- A reserve never shrinks in a round. Ungranted options count toward the next round's requirement.
- A grant comes out of the reserve on its date. What the reserve can't cover is newly created, and dilutes everyone.
- On one day, rounds come first, then grants, then a sale. Rounds on the same day keep their order in the list.
- A grant's month ends on its start's day of the month, or on the last day of a shorter month. A part of an option isn't earned.
- Nobody leaves, and a sale doesn't speed up vesting.
- Investors take their money back when it ties with their percentage. If the price doesn't cover it, they share the price by what each put in.
- The investors' percentage is rounded down to a cent. Within a class, odd cents go to those who lost most by rounding, and then to the earliest owner.
- An investor who also has common shares or earned options is paid for those beside any refund.
- Names that differ only in case, or in spaces around them, are one owner.
- A change is refused if a round would have no shares before it, would buy less than one share or would leave the earlier owners nothing, or if a total of shares or cents wouldn't fit in 64 bits.
- Percentages on the screen are each rounded, so a column may not add up to exactly 100.00%.
- A narrow terminal drops columns from the sale, and keeps the owner and the payout. Long names wrap.
- On a short terminal, a table keeps at least half the room, and the explanations under it are cut.
- A sale that's moved by months keeps its day, or takes the last day of a shorter month. Only the date that's shown is saved.
- Undo covers entries and the sale, back to when the program started.
- A file that isn't a valid table is left alone, and the program exits with 1.
