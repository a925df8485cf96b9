# Reviews

## 2027-01-08, at e74e49a
**No bug was found.** There are five questions for the owner below.

### What was tried
All of it was done in the built program, on a terminal.
- **Money.** 200 random companies were typed in, with shared names and days, repeated entries, month ends and exercise prices. Each entry was saved again from its form, and the table was copied and reopened. Every share count, payout, turning point and break-even price agreed with a separate model in exact fractions. The largest shares and prices, and the years 0000 and 9999, were saved and read back whole.
- **Copies.** The ticket's cases 1 to 3, an undo typed straight after a copy, and 27 odd names, among them taken ones, links, folders, devices and the longest.
- **Files.** Ones that were empty, cut short, invalid, behind a link, in a missing folder, or replaced or removed while in use. Two programs on one file. Signals and a closed terminal just after a change: only SIGKILL lost it, in the quarter second before its save.
- **Screens.** 7,200 scrolls, clicks and keys at 80 by 24 and larger never hid Total or cut an amount. 90,000 random keys, forms, clicks and resizes caused no panic, and every file that they wrote opened again. Small screens and odd names were read by eye.
- **Size.** With 10,000 grants and 25 rounds, a sale took 0.04 s and typing an entry 0.2 s. Memory grew by about 36 MB with each entry added.
- **Not tried:** a file that the user may not write, since the review ran as root.

### For the owner to decide
1. **Should a copy of a private table be private?** After `chmod 600 first.json`, a copy made with `c` has mode 644 under the usual umask. Anyone who can reach the folder can then read the offer, and the screen doesn't say so. NOTES.md gives this as a rule.
2. **Should these numbers be refused?** Ada has 900,000 shares, and Dana 100,000 options from 2020-01-01, over 48 months with a 12-month cliff. Sold for $10m on 2027-01-08, Dana gets $1,000,000.00.
   - With the months typed as `48m` and the cliff as `12m`, they're taken as millions of months, and she gets $0.00.
   - With the options typed as `100.000`, as in much of Europe, they're taken as 100, and she gets $1,110.99.

   Neither gives a warning, though the list of entries shows what was read.
3. **Does rule 7, that an option never costs its owner anything, cover an investor's options?** In the example, sold for $22.4m on 2027-01-08, Acorn Fund gets $3,567,859.86. Grant it 50,000 free options on 2026-10-01, with 0 months and no cliff, and it gets $2,088,729.87, since the investors now take their money back. That follows from their choosing as one class, which is settled, but the rule's words don't allow for it.
4. **Should making a copy check the old file?** Open a saved `first.json`, remove it from outside, copy to `b.json`, delete an entry and quit. The program says only "Saved a copy", and exits with 0, but the first offer is now in no file. It's settled that the file is checked only when there's a change to save, but that was before there were copies.
5. **Should `Yılmaz` and `YILMAZ` be one owner?** NOTES.md says that names differing only in case are, but these get two rows, as Turkish capitals aren't Unicode's default. So does `Ada Lee` typed with one space and with two. The totals are right, but the person's stake is split between the rows.

## 2027-01-08, at 94214ae
**One bug was found, which loses saved work.** This review looked where the one above didn't.

### The bug: a second window overwrites a saved change, and nobody is told
**Input.** Start on `a.json`, press `e`, sell for $50m on 2027-01-08, and quit. Open `a.json` in two terminals, A and B. Wait a second after each step.
1. In A, change Series A's valuation from $24m to $30m.
2. In B, change it to $32m. B rightly shows "Not saved".
3. That was the wrong window, so press `u` in B.
4. In A, change it to $32m. Its sale gives Ada $17,211,921.70.
5. Quit both, and open the file again.

**The right answer** is $32m and $17,211,921.70, as A saved it. B should go on saying "Not saved", and print its table when it quits. Rule 6 in NOTES.md says that what I've entered is never lost or overwritten without my being told, and README.md says that another running program's work isn't overwritten.

**What it did.** The file opens at $24m, with Ada at $15,927,945.80. It went back to B's table within a second of step 4, with no key pressed in B. B's warning went away, A showed none, and both exited with 0 and printed nothing. It happened on every try. With $33m in step 4, A's work is kept and B exits with 1.

It was also seen in these two ways:
- **With a copy.** After step 4, copy to `b.json` in A and try $40m there. `a.json` should keep the $32m offer, but has $24m, so that offer is in no file.
- **With no undo.** In place of steps 1 to 4, open the sale in both. Press Right once in A, twice in B, once more in B, and once in A, pausing between those. A shows 2027-03-08, the file has B's 2027-04-08, and neither warns.

### What else was tried
All of it was done in the built program, on a terminal, and showed no bug.
- **Files that resemble a table.** Other JSON, unknown or repeated fields, a table twice over, and parts of a share or a cent were refused. A byte-order mark with Windows line ends was read, and escape codes in a name were drawn harmlessly.
- **Failing saves,** by making system calls fail: no permission to write, a full disk, a failed sync or rename, and syncs of 1.5 s with a change, a copy, an undo and a quit typed ahead. Each change was saved or reported. A copy whose last sync fails is refused but stays, so its name is then taken.
- **Pastes** of tabs, line breaks, odd spaces and other ways to write a number, of names with joiners and combining accents, and of command keys outside a form.
- **The selection,** on 39 rows of each tab, some of them wrapped. It stayed in sight after leaving and coming back, and `o` opened the right owner. Warnings about saves and copies still showed at 60 by 8.
- **Starting and stopping.** Time zones a day ahead and behind, piped output, no input, a table read from a pipe, and Ctrl-C straight after a change.
- **Many rounds.** With 2,000, each with its own investor, adding an entry took 0.5 s and about 320 MB more memory each time. With 500, it was 0.06 s and 22 MB.

### For the owner to decide
1. **Should changing a round's date and changing it back restore the payouts?** Ada has 1m shares. Acorn and then Birch each invest $1m at $4m on 2026-01-01, with no reserve. Sold for $50m, Acorn gets $8m and Birch $10m. Edit Acorn's date to 2026-02-01 and then back, and Acorn gets $10m and Birch $8m. The list shows their new order, which NOTES.md says decides it, but nothing points that out, and no key reorders them.
2. **Should invisible characters count in a name?** `Ada` pasted with a zero-width space (U+200B) after it gets a second row that looks the same as Ada's. That character alone is accepted as a name, and looks blank. The totals are right.
