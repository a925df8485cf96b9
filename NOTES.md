# Notes

## Open questions
- **Do options have an exercise price?** The spec names none, so an earned option is paid like a share. A real holder would get less, by the cost of exercising.
- **Is a round's valuation before or after its investment?** It's taken as before (pre-money).
- **Who pays for the reserve?** As in most term sheets, it's a percentage of the total after the round, and only the earlier owners are diluted by it.
- **Can investors choose separately in a sale?** The spec has a single class, so they all choose together, by what the class gets. When it takes its percentage, an investor who paid a high price can get less than they put in.

## Rules that must always hold
1. Shares are whole numbers, and every round's holdings add up to its total.
2. A round takes no share away from anyone. Its investor gets the shares they paid for, and the reserve is at least what was required.
3. Unearned and ungranted options receive nothing in a sale.
4. Payouts add up exactly to the proceeds, and none is negative.
5. Investors get their money back or their percentage, whichever is greater, and never both.
6. What I've entered is never lost or overwritten without my being told.
