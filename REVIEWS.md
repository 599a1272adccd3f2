# Reviews

## 2027-01-09, at 7253ce8

One small bug was found, in how ids are printed. No wrong price, sale or payment was found.

### What was tried
- 20,000 random books through the built command, against a model written from README.md alone. They
  had trimming, ranges, `any`, minimums and many ties. Every settlement and report agreed, for some
  order of the draw. Without `--trim`, each book was refused or got the same rows, as it should.
- Odd numbers, ids and CSV: byte-order marks, line endings, quotes, repeated columns, short and long
  rows, and Latin-1. Also 63-bit amounts, bad options, pipes, a full disk and files cut short.
- The library from another project: going on after each of four refusals, adding to a holding after
  its forms, copying a book, and building a book or a range without its checks, which won't compile.
- A million forms with `--trim`, all tied, all from one holder, with long ids, or with 10,000 asks.
  They took 2 to 12 seconds, reports included. Long ids took 1.3 GB, and the others under 1 GB.

### Bug: an id that's a long number is printed without its `'`
Run these with `--budget 1000 --seed 1`. The ids are account numbers of 16 digits.

    holder,shares
    1208160000123456,60
    1208160000123457,500

    form,holder,shares,ask,minimum
    1,1208160000123456,60,10,
    2,1208160000123457,500,10,

**The right answer** has `'1208160000123456` and `'1208160000123457`. README.md says that "a number
of more than 15 significant digits" is printed with a `'` before it, since a spreadsheet would round
it. Rounded to 15 digits these two ids are the same, so the sheet no longer says whom to pay.

**The program** exits with 0, and prints them unmarked:

    1,1208160000123456,true,,60,accepted,60,0,10.00,600.00
    2,1208160000123457,false,,40,accepted,40,460,10.00,400.00

Form ids and ids of 20 digits go unmarked too, while 16 digits in `sold` or `paid` are marked. The
CSV itself is exact, so the harm only comes in a spreadsheet, and none was at hand to try.

### For the owner to decide
Each follows from a rule or a gap that README.md or NOTES.md gives, and each was run. The seed is 1,
asks are 10.00, and holders hold what they offer, unless it says otherwise.

1. **With `--trim`, a second form that can never sell earns priority for part of a small holding.**
   The budget is 1,000, and Bob offers 1,000. Ann holds 99 and offers 50, so she has no priority and
   sells 4. If she adds a form for 50 with a minimum of 50, it's trimmed to 49 and can't sell at any
   budget, but counts as offering the rest. She now has priority, sells 50 and is sure to keep 49.
   Bob sells 50 in place of 96. That's close to what SPEC.md rules out, that splitting earns
   priority. It follows from question 2 in NOTES.md, which doesn't mention priority.
2. **Such a form can also get someone else's offer withdrawn.** The budget is 10,000. Bob offers 500
   with a minimum of 300, and Cy offers 1,000. Bob sells 333. Now Ann, who holds 900, offers 1,000
   with a minimum of 1,000. She can't sell, but her 900 bring Bob's proportional share down to 208.
   He sells nothing, and Cy sells 1,000.
3. **It can also use up the holding, and void a good form.** The budget is 10,000. Ann holds 500,
   and offers 600 with a minimum of 600, and then 500 with none. The second is void, and nothing is
   bought. The first is called `unaffordable`, though the budget would pay for 1,000 shares.
4. **With `--trim`, a register that's wrong no longer stops the run.** If its last line, `ann,500`,
   is cut to `ann,50`, her form for 500 is trimmed to 50 and gets priority. Only `trimmed` shows it.
   And with or without `--trim`, a forms file that's cut short can turn a minimum of 400 into 4.
5. **"The later form" goes by id** (question 1). Ann holds 500, and sends `web-7` and then `post-8`,
   each for 500. It's `web-7` that is void, though it's listed first and has the lower number.
6. **With no range, one share can set any price.** The budget is 100,000. Ann offers 100 at 10.00,
   and Bob 1 at 900.00. The company pays 90,900.00 for 101 shares, where 100 cost 1,000.00.
7. **`Ann` and `ann` are two holders.** Listed with 60 shares each, both have priority. With a
   budget of 1,200 they sell all 120, and Bob, who offers 1,000, sells none.
8. **The draw can leave much of the budget unspent.** The budget is 10,000, and three all-or-nothing
   offers are for 600, 500 and 500. Seed 1 buys 600 shares, and seed 2 buys 1,000.
9. **A report on very many prices is slow.** With every ask different and one form in ten
   conditional, 100,000 forms took 3 seconds and 300,000 took 30.
