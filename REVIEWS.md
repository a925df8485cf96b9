# Reviews

## 2027-01-08, at e74e49a
**No bug was found.** There are five questions for the owner below.

### What was tried
All of it was done in the built program, on a terminal.
- **Money.** 200 random companies were typed in, with shared names and days, repeated entries, month ends and exercise prices. Each entry was saved again from its form, and the table was copied and reopened. Every share count, payout, turning point and break-even price agreed with a separate model in exact fractions. The largest shares and prices, and the years 0000 and 9999, were saved and read back whole.
- **Copies.** The ticket's cases 1 to 3, an undo typed straight after a copy, and 27 odd names, among them taken ones, links, folders, devices and the longest.
- **Files.** Ones that were empty, cut short, invalid, behind a link, in a missing folder, or replaced or removed while in use. Two programs on one file. Signals and a closed terminal just after a change: only SIGKILL lost it, in the quarter second before its save.
- **Screens.** 7,200 scrolls, clicks and keys at 80 by 24 and larger never hid Total or cut an amount. 90,000 random keys, forms, clicks and resizes caused no panic, and every file that they wrote opened again. Small screens and odd names were read by eye.
- **Size.** With 10,000 grants and 25 rounds, a sale took 0.04 s and typing an entry 0.2 s. Memory grew by about 36 MB with each entry added.
- **Not tried:** a file that the user may not write, since the review ran as root.

### For the owner to decide
1. **Should a copy of a private table be private?** After `chmod 600 first.json`, a copy made with `c` has mode 644 under the usual umask. Anyone who can reach the folder can then read the offer, and the screen doesn't say so. NOTES.md gives this as a rule.
2. **Should these numbers be refused?** Ada has 900,000 shares, and Dana 100,000 options from 2020-01-01, over 48 months with a 12-month cliff. Sold for $10m on 2027-01-08, Dana gets $1,000,000.00.
   - With the months typed as `48m` and the cliff as `12m`, they're taken as millions of months, and she gets $0.00.
   - With the options typed as `100.000`, as in much of Europe, they're taken as 100, and she gets $1,110.99.

   Neither gives a warning, though the list of entries shows what was read.
3. **Does rule 7, that an option never costs its owner anything, cover an investor's options?** In the example, sold for $22.4m on 2027-01-08, Acorn Fund gets $3,567,859.86. Grant it 50,000 free options on 2026-10-01, with 0 months and no cliff, and it gets $2,088,729.87, since the investors now take their money back. That follows from their choosing as one class, which is settled, but the rule's words don't allow for it.
4. **Should making a copy check the old file?** Open a saved `first.json`, remove it from outside, copy to `b.json`, delete an entry and quit. The program says only "Saved a copy", and exits with 0, but the first offer is now in no file. It's settled that the file is checked only when there's a change to save, but that was before there were copies.
5. **Should `Yılmaz` and `YILMAZ` be one owner?** NOTES.md says that names differing only in case are, but these get two rows, as Turkish capitals aren't Unicode's default. So does `Ada Lee` typed with one space and with two. The totals are right, but the person's stake is split between the rows.
