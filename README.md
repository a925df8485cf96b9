# captable

captable is a full-screen terminal program for founders and early engineers who want to understand an investment offer before they sign it. You enter shares, option grants and funding rounds. It shows how each round dilutes the owners, and what each of them would receive in a sale.

    Owner                    Start      Seed   Series A   Later grants
    Ada                     57.14%    40.00%     27.63%         27.63%
    Ben                     39.43%    27.60%     19.07%         19.07%
    Chen                     3.43%     2.40%      1.66%          1.66%
    Acorn Fund                   -    20.00%     13.82%         13.82%
    Dana                         -         -      0.83%          0.83%
    Birch Capital                -         -     25.00%         25.00%
    Eli                          -         -          -          0.41%
    Hiring reserve               -    10.00%     12.00%         11.59%
    Total                  100.00%   100.00%    100.00%        100.00%

## Running it
Build the program, and start it on a new file. If you name none, it keeps the table in captable.json.

    stet build
    tmp/main offer.json

Press `e` to load the example above. To sell it, press `p`, type `15m` and press Enter, and then type `2027-01-08` and press Enter. The screen shows these payouts:

    A sale for $15,000,000 on 2027-01-08
    Owner               Shares  Unearned      Money back    Total payout  Of sale
    Ada              4,000,000         -               -   $2,882,882.88   19.22%
    Ben              2,760,000         -               -   $1,989,189.19   13.26%
    Chen               140,000   100,000               -     $100,900.90    0.67%
    Acorn Fund       2,000,000         -   $2,000,000.00   $2,000,000.00   13.33%
    Dana                37,500    82,500               -      $27,027.03    0.18%
    Birch Capital    3,619,047         -   $8,000,000.00   $8,000,000.00   53.33%
    Eli                      -    60,000               -           $0.00    0.00%
    Total           12,556,547   242,500  $10,000,000.00  $15,000,000.00  100.00%

The investors take their $10m back, since their 44.75% would be worth less. Eli gets nothing, since none of those options has been earned yet.

| Key | What it does |
|-|-|
| `1` `2` `3` | Opens the ownership grid, the list of entries or the sale |
| `s` `g` `r` | Adds shares, an option grant or a round |
| `p` | Sets the sale's price and date |
| Up, Down | Selects a row |
| Left, Right | Selects a round in the grid, or moves the sale by a month |
| `v` | Shows the grid as percentages, shares or value on paper |
| Enter | Edits the selected round or entry, or the sale |
| `o` | In the sale, shows the selected owner's grants, until Esc |
| `d` | Deletes the selected entry from the list |
| `c` | Saves a copy of the table, and goes on in the copy |
| `u` | Undoes a change |
| `q` | Quits |

Numbers can be typed as `2,500,000`, `2500k` or `2.5m`, and dates as `2026-03-31`. Some are refused, since they could be misread:
- Months and cliffs take no `k`, `m` or `b`, so type `48` and not `48m`. Nor does a reserve.
- Shares, options, valuations, investments and sale prices can't have exactly three digits after the point, unless `k`, `m` or `b` follows. So `100.000` is refused, while `100,000`, `100.00` and `0.100m` are read. An exercise price or a reserve can have three.

## Saving and copying
Changes are saved as you make them. If a save fails, the screen says "Not saved" until a later try works. If it finds that another program has changed the file, that window never writes the file again, whatever it later holds, and you can keep your table by making a copy. A table that's still unsaved when you quit is printed, and the program exits with 1. The file is only checked when there's a change to save, or when you make a copy.

To try another offer, press `c` and name a new file. Changes are then saved there, and the file that you came from keeps the table as it was. The line with the tabs names the file that you're in. A copy never replaces a file, so a name that's taken is refused. If the old file has gone, can't be read or has been changed by another program, the copy is still made, and the screen says that the old file doesn't hold this table, and why.

A copy has mode 600, so that only you can read it, unless everyone may read the old file or that was never created. Then it has the permissions of any new file. Only a file's own mode makes it private, and not its folder or an access list. So a file with mode 644 in a private folder has a copy with mode 644, even in a public one.

## How it counts
- **Shares** are owned outright from the start. **Options** are earned monthly, after a cliff, and may have an exercise price. The grid counts them all, earned or not, and the line under it gives their owner's worth after exercise costs too.
- **A round** has one investor, and its valuation is pre-money. Its hiring reserve is a percentage of the total after the round, and is topped up at the earlier owners' expense. Rounds on one day go in the list's order. Editing a date can change that order, and so the payouts, even if you then put the date back. Undo restores it.
- **An owner** has one row. Names are compared without their case or any characters that show nothing, and with any run of spaces as one.
- **A sale** leaves out later rounds and grants. The investors choose as one class between their money back and their percentage, which is what their shares would receive as common ones. The rest is divided so that every common share receives the same **share value**. An earned option receives that less its exercise price, or nothing. Payouts are before taxes.

NOTES.md has the finer rules.

## What's proved
`stet prove` proves these for every input, taking Stet's libraries as given.
- **The table.** Shares are whole numbers that add up to the total. Entries take effect in date order, each owner has what was entered in their name, and no entry takes a share from anyone. A round's investor gets every whole share that the money buys, and the reserve is at least what was required.
- **Options.** None is earned before the cliff, all are by the end, and an earned one stays earned. Unearned and ungranted options receive nothing.
- **A sale.** The payouts add up exactly to the price, and none is negative. The investors get the greater of their money back and their percentage, and never both. Each owner's part follows the rules above to within a cent, and the price above which a grant receives something is exact.
- **Your work.** Changing one entry keeps the others, and every change since the program started can be undone. A change counts as unsaved until a write succeeds, and gets a last try when you quit or make a copy. A save writes only the file that you're in, and a copy is only written as a new file.

The proofs cover calculations that finish. Pricing a round, earning options and settling a sale are also proved never to crash.

## What's only tested
`stet test --scripts` runs the tests.
- **The screens.** The proofs start at an entry or a sale, and end at its numbers. Reading what you type, acting on the selected row, deciding which names are one owner, and asking for and drawing the right numbers are only tested.
- **The finer amounts.** Odd cents, values on paper, the count of options that receive nothing and the investors' turning point are compared with a slow model, as is every cell of the grid and the payouts.
- **The files.** Tests on a simulated machine check that a file or a copy opens with the same table, even after a kill or a failing disk, and that working in a copy leaves the old file alone. Noticing another window's change and judging that a file is private are only tested too. It's proved that no later save writes a file that was found changed, and that a file judged private has a private copy.
