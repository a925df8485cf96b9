# captable

A full-screen terminal program that shows how funding rounds dilute a startup's owners, and what each would receive in a sale.

    Owner                    Start      Seed   Series A   Later grants
    Ada                     57.14%    40.00%     27.63%         27.63%
    Ben                     39.43%    27.60%     19.07%         19.07%
    Chen                     3.43%     2.40%      1.66%          1.66%
    Acorn Fund                   -    20.00%     13.82%         13.82%
    Dana                         -         -      0.83%          0.83%
    Birch Capital                -         -     25.00%         25.00%
    Eli                          -         -          -          0.41%
    Hiring reserve               -    10.00%     12.00%         11.59%
    Total                  100.00%   100.00%    100.00%        100.00%

## Running it

    stet build
    tmp/main              # keeps the table in captable.json
    tmp/main offer.json   # or in a file that you name

In an empty table, press `e` for the example above. Then press `p`, type `15m` and press Enter twice to sell it today.

| Key | What it does |
|-|-|
| `1` `2` `3` | Opens the ownership grid, the list of entries or the sale |
| `s` `g` `r` | Adds shares, an option grant or a round |
| `p` | Sets the sale's price and date |
| Up, Down | Selects a row |
| Left, Right | Selects a round in the grid, or moves the sale by a month |
| `v` | Shows the grid as percentages, shares or value on paper |
| Enter | Edits the selected round or entry, or the sale |
| `o` | In the sale, shows the selected owner's grants, until Esc |
| `d` | Deletes the selected entry from the list |
| `c` | Saves a copy of the table, and goes on in the copy |
| `u` | Undoes a change |
| `q` | Quits |

Numbers can be typed as `2,500,000`, `2500k` or `2.5m`, and dates as `2026-03-31`. Some are refused, since they could be misread:
- Months and cliffs take no `k`, `m` or `b`, so type `48` and not `48m`. Nor does a reserve.
- Shares, options, valuations, investments and sale prices can't have exactly three digits after the point, unless `k`, `m` or `b` follows. So `100.000` is refused, while `100,000`, `100.00` and `0.100m` are read. An exercise price or a reserve can have three.

Changes are saved as you make them. If a save fails, the screen says "Not saved" until a later try works. If it finds that another program has changed the file, that window never writes the file again, whatever it later holds, and you can keep your table by making a copy. A table that's still unsaved when you quit is printed, and the program exits with 1. The file is only checked when there's a change to save, or when you make a copy.

To try another offer, press `c` and name a new file. Changes are then saved there, and the file that you came from keeps the table as it was. The line with the tabs names the file that you're in. A copy never replaces a file, so a name that's taken is refused. If the old file has gone, can't be read or has been changed by another program, the copy is still made, and the screen says that the old file doesn't hold this table, and why.

A copy has mode 600, so that only you can read it, unless everyone may read the old file or that was never created. Then it has the permissions of any new file. Only a file's own mode makes it private, and not its folder or an access list. So a file with mode 644 in a private folder has a copy with mode 644, even in a public one.

## How it counts
- **Shares** are owned outright from the start. **Options** are earned monthly, after a cliff, and may have an exercise price. The grid counts them all, earned or not, and the line under it gives their owner's worth after exercise costs too.
- **A round's** valuation is pre-money. Its hiring reserve is a percentage of the total after the round, and is topped up at the earlier owners' expense. Rounds on one day go in the list's order. Editing a date can change that order, and so the payouts, even if you then put the date back. Undo restores it.
- **An owner** has one row. Names are compared without their case or any characters that show nothing, and with any run of spaces as one.
- **A sale** leaves out later rounds and grants. The investors choose as one class between their money back and their percentage, which is what their shares would receive as common ones. The rest is divided so that every common share receives the same **share value**. An earned option receives that less its exercise price, or nothing. Payouts are before taxes.

NOTES.md has the finer rules.

## What's proved
**The table**
- Shares are whole numbers, and the holdings and the reserve always add up to the total.
- Each owner has exactly the common shares, grants and investment that were entered in their name. An entry changes nobody else's holding, and takes nothing from its owner.
- A grant comes out of the reserve while that lasts.
- A round's investor gets every whole share that the money buys, and no more. The reserve is at least its required percentage, and is topped up only as far as to be worth that part of the post-money valuation.
- An entry is refused if a total, such as the cost of exercising every option, would be too large to count. A round is also refused if it has no owners before it, leaves them nothing or buys less than one share. Any other entry is accepted.
- Entries take effect in date order, with a day's rounds before its grants. None is lost or repeated, and those that tie keep their order.
- The grid's columns are the holdings before the first round, after each round and after the last entry. The table on a sale's date has just the entries up to that day, and agrees with any column that has the same entries.

**Options**
- None is earned before the cliff, and all are by the end. In between, the number is the grant's part for the whole months served, rounded down. An earned option stays earned.

**A sale**
- The payouts add up exactly to the price, and none is negative. The totals are the sums of the owners' rows.
- The investors together get the greater of their money back, as far as the price covers it, and what their shares would receive as common ones, rounded down to a cent. They never get both, and the choice that's reported is the one that was paid.
- Each investor's part of the refund, or of the percentage, is in proportion, to within a cent.
- The share value is the lowest that pays out all the rest. To within a cent, each owner gets that for each common share, and that less its grant's exercise price for each earned option that gains by it. Unearned and ungranted options have no part in it.
- An option whose exercise price isn't below the share value adds nothing to its owner's payout, and takes nothing off it. But granting options can change the investors' choice, and so lower an investor's payout, even if the options are theirs.
- With no exercise prices, the investors' percentage and each owner's part of the rest are in proportion to the shares and earned options, to within a cent.
- The sale price above which a grant's earned options receive something is exact, until it's rounded to a dollar for the screen. A fraction of a cent counts as something.
- Each owner's unearned count is their options less those earned. Someone who has only unearned options gets nothing.
- Any table can be settled at any price without a crash, unless nobody has a share or an earned option, when the sale is refused.

**Your work**
- Adding, replacing or deleting an entry does just that, and keeps all the others. It's refused only if an entry then couldn't take effect.
- Every change since the program started can be undone.
- A change counts as unsaved until a save or a copy has succeeded, and those succeed only if their write did. Nothing else writes a file.
- Any unsaved change gets a last try at being saved when the screen closes, and before a copy is made.
- A save writes only the file that you're working in. A copy that succeeds becomes that file, and one that fails leaves you where you were.
- Once a save has found that another program changed the file, every later save to it is refused, and writes nothing. Finding that change is only tested.
- A copy is only written as a new file. Writing it changes neither the table nor what there is to undo.
- A copy is created private unless the old file has just been judged public. That judgment is only tested.

## Where the proofs stop
- They start at an entry or a sale, and end at the numbers that a screen is given. Reading what's typed, acting on the selected row, asking for the table on the sale's date or for the sale price that a grant needs, and drawing the numbers are only tested.
- They don't cover what's in a file. That a saved file or a copy opens with the same table is only tested, and so is saving changes as you make them.
- They cover only part of the rule that working in a copy never changes the file that it came from. Making the copy before the next key is read, staying in it, and telling that two names lead to one file are only tested.
- They take Stet's libraries as given, including the calendar. Which names are one owner is only tested.
- They cover calculations that finish. Pricing a round, earning options and settling a sale are also proved never to crash. Elsewhere, overflow and indexes are checked at run time.

## What's only tested
- **Against a slow model,** exactly, on companies whose entries share days and names: who gets an odd cent, which entry a refusal names, and every cell of the grid and the payouts, including percentages and values on paper. So are each grant's cost and proceeds under `o`, and the count of options that receive nothing. The price above which the investors' percentage wins is tested to within its rounding.
- **On a simulated machine:** that each file holds what was entered after edits, undo, copies and kills, that a failing disk leaves the old table or the new one, that another window's saved change isn't overwritten, over random turns of three windows, and that a table that can't be saved is reported and printed. A copy is tested to be whole or absent, to be refused for a name that's taken or leads to the current file, to leave the tab and the selection alone, to be private at every moment if the old file is, and to warn when the old file doesn't hold the table.
- **On examples and generated values:** reading what's typed and refusing what could be misread, names with each kind of space or invisible character, reading a file back, the list of entries, moving a sale by months, the explanations under the tables, an owner's worth after exercise costs, keeping Total in sight, the file's name by the tabs, long names and small screens.
