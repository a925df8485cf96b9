# captable

A full-screen terminal program that shows how funding rounds dilute a startup's owners, and what each would receive in a sale.

    Owner                    Start      Seed   Series A   Later grants
    Ada                     57.14%    40.00%     27.63%         27.63%
    Ben                     39.43%    27.60%     19.07%         19.07%
    Chen                     3.43%     2.40%      1.66%          1.66%
    Acorn Fund                   -    20.00%     13.82%         13.82%
    Dana                         -         -      0.83%          0.83%
    Birch Capital                -         -     25.00%         25.00%
    Eli                          -         -          -          0.41%
    Hiring reserve               -    10.00%     12.00%         11.59%
    Total                  100.00%   100.00%    100.00%        100.00%

## Running it

    stet build
    tmp/main              # keeps the table in captable.json
    tmp/main offer.json   # or in a file that you name

In an empty table, press `e` for the example above. Then press `p`, type `15m` and press Enter twice to sell it today.

| Key | What it does |
|-|-|
| `1` `2` `3` | Opens the ownership grid, the list of entries or the sale |
| `s` `g` `r` | Adds shares, an option grant or a round |
| `p` | Sets the sale's price and date |
| Up, Down | Selects a row |
| Left, Right | Selects a round in the grid, or moves the sale by a month |
| `v` | Shows the grid as percentages, shares or value on paper |
| Enter | Edits the selected round or entry, or the sale |
| `d` | Deletes the selected entry from the list |
| `u` | Undoes a change |
| `q` | Quits |

Numbers can be typed as `2,500,000`, `2500k` or `2.5m`, and dates as `2026-03-31`.

Changes are saved as you make them. If that fails, or another program has changed the file, the screen says so, and the table is printed when you quit.

## How it counts
- **Shares** are owned outright from the start. **Options** are earned monthly, after a cliff. The grid counts them all, earned or not.
- **A round's** valuation is pre-money. Its hiring reserve is a percentage of the total after the round, and is topped up at the earlier owners' expense.
- **A sale** leaves out later rounds and grants. The investors choose as one class between their money back and their percentage of the shares and earned options. Common shares and earned options split the rest. There are no exercise prices or taxes.

NOTES.md has the finer rules.

## What's proved
- Shares are whole numbers, and the holdings and the reserve always add up to the total. No entry reduces anyone's count of shares plus options.
- In a round that's accepted, the investor gets every whole share that the money buys. The reserve is at least its required percentage, and is topped up no further than to be worth that part of the post-money valuation.
- No option is earned before its cliff, all are by the end, and an earned option stays earned.
- A sale's payouts add up exactly to its price, and none is negative.
- The investors together get the greater of their money back and their percentage, and never both.
- Each owner's part of the refund, of the investors' percentage and of the rest is in proportion, to within a cent. Unearned and ungranted options have no part in any.

These cover calculations that finish. Overflow in sums, and that no money is left to a class that holds nothing, are checked at run time.

## What's only tested
Which rounds are refused, the monthly steps of vesting, putting entries in order and choosing those before a sale, reading what's typed, all that's drawn, undo, and saving and loading. The path from entries to payouts is also compared with a slow model.
