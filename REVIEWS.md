# Reviews

## 2027-01-09, at 7253ce8

One small bug was found, in how ids are printed. No wrong price, sale or payment was found.

### What was tried
- 20,000 random books through the built command, against a model written from README.md alone. They
  had trimming, ranges, `any`, minimums and many ties. Every settlement and report agreed, for some
  order of the draw. Without `--trim`, each book was refused or got the same rows, as it should.
- Odd numbers, ids and CSV: byte-order marks, line endings, quotes, repeated columns, short and long
  rows, and Latin-1. Also 63-bit amounts, bad options, pipes, a full disk and files cut short.
- The library from another project: going on after each of four refusals, adding to a holding after
  its forms, copying a book, and building a book or a range without its checks, which won't compile.
- A million forms with `--trim`, all tied, all from one holder, with long ids, or with 10,000 asks.
  They took 2 to 12 seconds, reports included. Long ids took 1.3 GB, and the others under 1 GB.

### Bug: an id that's a long number is printed without its `'`
Run these with `--budget 1000 --seed 1`. The ids are account numbers of 16 digits.

    holder,shares
    1208160000123456,60
    1208160000123457,500

    form,holder,shares,ask,minimum
    1,1208160000123456,60,10,
    2,1208160000123457,500,10,

**The right answer** has `'1208160000123456` and `'1208160000123457`. README.md says that "a number
of more than 15 significant digits" is printed with a `'` before it, since a spreadsheet would round
it. Rounded to 15 digits these two ids are the same, so the sheet no longer says whom to pay.

**The program** exits with 0, and prints them unmarked:

    1,1208160000123456,true,,60,accepted,60,0,10.00,600.00
    2,1208160000123457,false,,40,accepted,40,460,10.00,400.00

Form ids and ids of 20 digits go unmarked too, while 16 digits in `sold` or `paid` are marked. The
CSV itself is exact, so the harm only comes in a spreadsheet, and none was at hand to try.

### For the owner to decide
Each follows from a rule or a gap that README.md or NOTES.md gives, and each was run. The seed is 1,
asks are 10.00, and holders hold what they offer, unless it says otherwise.

1. **With `--trim`, a second form that can never sell earns priority for part of a small holding.**
   The budget is 1,000, and Bob offers 1,000. Ann holds 99 and offers 50, so she has no priority and
   sells 4. If she adds a form for 50 with a minimum of 50, it's trimmed to 49 and can't sell at any
   budget, but counts as offering the rest. She now has priority, sells 50 and is sure to keep 49.
   Bob sells 50 in place of 96. That's close to what SPEC.md rules out, that splitting earns
   priority. It follows from question 2 in NOTES.md, which doesn't mention priority.
2. **Such a form can also get someone else's offer withdrawn.** The budget is 10,000. Bob offers 500
   with a minimum of 300, and Cy offers 1,000. Bob sells 333. Now Ann, who holds 900, offers 1,000
   with a minimum of 1,000. She can't sell, but her 900 bring Bob's proportional share down to 208.
   He sells nothing, and Cy sells 1,000.
3. **It can also use up the holding, and void a good form.** The budget is 10,000. Ann holds 500,
   and offers 600 with a minimum of 600, and then 500 with none. The second is void, and nothing is
   bought. The first is called `unaffordable`, though the budget would pay for 1,000 shares.
4. **With `--trim`, a register that's wrong no longer stops the run.** If its last line, `ann,500`,
   is cut to `ann,50`, her form for 500 is trimmed to 50 and gets priority. Only `trimmed` shows it.
   And with or without `--trim`, a forms file that's cut short can turn a minimum of 400 into 4.
5. **"The later form" goes by id** (question 1). Ann holds 500, and sends `web-7` and then `post-8`,
   each for 500. It's `web-7` that is void, though it's listed first and has the lower number.
6. **With no range, one share can set any price.** The budget is 100,000. Ann offers 100 at 10.00,
   and Bob 1 at 900.00. The company pays 90,900.00 for 101 shares, where 100 cost 1,000.00.
7. **`Ann` and `ann` are two holders.** Listed with 60 shares each, both have priority. With a
   budget of 1,200 they sell all 120, and Bob, who offers 1,000, sells none.
8. **The draw can leave much of the budget unspent.** The budget is 10,000, and three all-or-nothing
   offers are for 600, 500 and 500. Seed 1 buys 600 shares, and seed 2 buys 1,000.
9. **A report on very many prices is slow.** With every ask different and one form in ten
   conditional, 100,000 forms took 3 seconds and 300,000 took 30.

## 2027-01-09, a second review, at f7f2ec7

No new bug was found. The code hasn't changed since the review above, so its bug is still open.

### What was tried
- This version against the one from before trimming (fa719b6), on 5,000 random books. They had
  amounts of up to 17 digits, negative seeds, and `--small-below` from 0 to the largest allowed.
  Without `--trim`, the rows, reports, totals, refusals and exit codes were the same, byte for byte.
- The same books with `--trim`. Dropping the void forms and shuffling the rest changed no other row
  and no report. Each row's shares added up, and the report's chosen row matched the rows.
- Words and exponents in place of numbers, formulas and control characters in ids, every Unicode
  space inside an id, and the line that's named after blank lines and cells of several lines.
- A file joined to itself, the output fed back as either input, one pipe as both inputs, UTF-16 and
  semicolons, which were all refused. A linked file and a pipe gave the example's result.
- README.md's two library examples from another project, an empty book, and settling a book again
  after adding to it.
- A million forms with UUIDs, with non-ASCII ids, or all small and all-or-nothing. They took 5 to 15
  seconds and up to 1.3 GB, and without `--trim` about as long as before. Files of 200 columns, and
  ids with 400,000 accents, were quick too.

### For the owner to decide
These go on from the list above, with the same defaults. Each was run, and exits with 0.

10. **With `--trim`, a corrected form loses to the one that it corrects.** Ann holds 500, offers
    them at 9.00, and then sends a second form for 500 at 11.00. With a budget of 100,000, the
    second is void and she sells at 9.00. A minimum that she adds on a second form is lost the same
    way. That's the ticket's rule, but such a holder sells on terms that she meant to take back.
11. **An ask of `1.000` is read as 1.00,** though in much of Europe it means a thousand. The budget
    is 475,000. Ann offers 1,000 at 950, and Bob 100 at `1.000`. He sells 46 at 950.00, where with
    `1000` he sells none. `--budget 10.000` is 10.00 too. README.md allows two decimal places, and
    `1.000` is refused as a number of shares.
12. **A register's rows that are pasted in twice double those holdings,** since a holder's rows add
    up. With `ann,60` and `bob,1000` each there twice and a budget of 1,000, Ann loses priority and
    sells 5 in place of 60. With a larger budget, Bob can sell 2,000 shares.
13. **Ids that a spreadsheet has changed merge or split holders.** If two accounts, of 60 and 500,
    were both saved as `1.20816E+11`, they're one holder, and the 60 have no priority. `00123` and
    `123` are two holders, as in case 7. Ids such as `007`, `1E5` and `3-4` are also printed with no
    `'`, so a spreadsheet may change them when it opens the result.
14. **More ids look the same than README.md warns of.** It names case, and letters from different
    alphabets. But `O'Neil` and `O’Neil` are two holders too, and so are `A-1` with a plain and a
    non-breaking hyphen, and `Ștefan` and `Ştefan`. Each pair got priority twice, as in case 7.
15. **Form 10 comes before form 9 in the draw, but after it in trimming.** README.md says only that
    the draw has a holder's forms "sorted by id". The budget is 10,000, and Ann sends all-or-nothing
    forms for 600 and then 500. Numbered 1 and 2, they sell 600. Numbered 9 and 10, they sell 500.
16. **A form that's above the price can change who wins the draw.** The budget is 6,000 and the seed
    is 7. Ann and Bob each offer 600, all or nothing, and Ann wins. If Cy also offers 1 share at
    99.00, Bob wins. So once the seed is known, adding or removing any holder's form is a new draw.
17. **An option that's given twice takes its last value.** `--budget 1000 --budget 5000` spends
    5,000.00, with no warning.
