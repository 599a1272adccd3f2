# Notes

## Open questions about the spec
1. **Should a form that the budget can't pay for help to complete a small holding?** It does, with
   or without trimming. The budget is 500, asks are 10.00, and Bob offers 1,000. Ann holds 99, and
   offers 40, and then 59 with a minimum of 59. The second form is `unaffordable`, but gives the
   first priority, so she sells 40 and is sure to keep 59. That's close to what rule 4 forbids. It
   takes a budget too small for one small holding, and a larger one would buy all 99.

## Rules that must always hold
1. Every seller gets the same price, and never less than they asked.
2. The company never spends more than its budget.
3. A conditional offer sells at least its minimum, or nothing.
4. Splitting a holding across several forms never earns small-holder priority.
5. Every share written on a form is bought, returned or trimmed, and nobody sells more than they
   hold.
6. Qualifying small holdings are bought first, and the other offers are cut in proportion.
7. The same register, forms, terms and seed give the same result, in whatever order they are listed.
8. With the same seed, no other candidate would have bought more shares in the end, and no lower one
   as many.
9. With a range, the price paid is always an announced price, and never below what a seller really
   asked.
10. A form that's out of range changes neither the price, nor any other form's answer, nor the
    report. It can only change what's trimmed from its holder's other forms that are out of range.
11. The report's chosen row is exactly what's bought and spent. No row buys more, and no lower one
    as many.
12. Leaving aside forms that can't keep their minimums, a holder loses to trimming only what they
    offered beyond their holding.
13. If nobody offers too much, trimming changes nothing but the added column.
14. Removing a void form changes no other row, nor the price, nor the report.
15. Every form that isn't void keeps at least its minimum after trimming.

## Other rules that a user would notice
- A form is entered at the lowest announced price that's at or above its ask, or with no range at
  its ask. An ask of `any` is entered at the lowest announced price, and is refused with no range.
- Every price at which a form is entered is a candidate, even if that form can't sell, and no other
  price is. The report has a row for each.
- Forms that add up to more than their holder has are refused, unless trimming is chosen. Then they
  keep their shares lowest ask first, going by what each form really asked, with `any` below even
  0.01. Among equal asks the earlier id goes first, and not the earlier row, because of rule 7.
- A trimmed form counts as a form for the shares that it has left, with the minimum that was written
  on it. One that would keep fewer than its minimum keeps none, and those shares pass to its
  holder's next forms. A form with none left is `void`, whatever it asked, and is entered at no
  price.
- A form is checked as it was written, even if it ends up void. So trimming doesn't excuse a minimum
  that's more than the shares written, or a form for no shares.
- Trimming, the draw and the cut share one order of form ids. Ids that differ only in leading zeros
  go by their text, so `07` is earlier than `7`.
- Only a range puts a ceiling on the price. If the budget covers every offer at the highest
  candidate, that's the price.
- A form that asks more than the highest announced price is `out_of_range`, unless it's void. It's
  still checked, and counts towards what its holder may offer. A holder whose forms are all out of
  range or void has no place in the draw.
- The report's factor is 0.0000, and not blank, if forms without priority stand but those with it
  leave them nothing.
- A holding is small if it has fewer than 100 shares (the caller can change the number), going by
  the register and not by the forms. It has priority only if all of it is offered at or below the
  price, so not if part of it is out of range.
- If the small holdings alone cost more than the budget, they are cut, withdrawn and drawn among
  themselves, by the same rules as the other offers.
- The shares that a withdrawal frees go to the offers that still stand. The draw only has what is
  left once those are bought in full.
- A minimum is compared with the offer's proportional share rounded down, and all the offers that
  fall short are withdrawn together.
- A minimum belongs to its form, and not to the holder's forms taken together.
- A minimum of 0 is the same as none.
- Ids are compared exactly, so `Ann` and `ann` are two holders, and so are names with look-alike
  letters from different alphabets. Linking one person's accounts under one id is the register's
  job.
- An id can't be empty, or begin or end with a space, since a stray space would turn one holding
  into two. That's any of Unicode's white space, such as a tab or a no-break space.
- Two ids that differ only in hidden characters, in the kind or number of spaces between words, or
  in how an accent is typed can't both be holders, or both be forms. The second is refused, and not
  merged with the first. Either is fine by itself, as long as it's always written the same way.
- A file needn't end with a line break, so one that was cut short may go unnoticed.
