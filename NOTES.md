# Notes

## Open questions about the spec
1. **Which of two forms with equal asks is the later one, for trimming?** Going by the file's order
   would break rule 7, since sorting the file could change what's sold. So it's the form with the
   later id, where numbers go by their value: 10 is later than 9, and `f10` than `f9`. That's the
   file's order whenever the forms are numbered as they're listed. If the file's order should decide
   even when they aren't, rule 7 has to give way.
2. **What if trimming leaves a form fewer shares than its minimum?** Lowering the minimum would
   break rule 3, and buying it would break rule 5. So the form keeps its minimum and sells nothing,
   and the shares that it has left are returned. They still count as offered, in the proportional
   shares too. If it gets past the procedure's first step it's `withdrawn`, and the draw passes over
   it. Should it be left out earlier, with an outcome of its own?
3. **May one form that's out of range change what's trimmed from another?** It does, since both
   count towards their holder's offer, as they always have. Otherwise some of the excess would stay
   on the forms. Neither sells anything either way, and rule 10 now names this exception.

## Rules that must always hold
1. Every seller gets the same price, and never less than they asked.
2. The company never spends more than its budget.
3. A conditional offer sells at least its minimum, or nothing.
4. Splitting a holding across several forms never earns small-holder priority.
5. Every share written on a form is bought, returned or trimmed, and nobody sells more than they
   hold.
6. Qualifying small holdings are bought first, and the other offers are cut in proportion.
7. The same register, forms, terms and seed give the same result, in whatever order they are listed.
8. With the same seed, no other candidate would have bought more shares in the end, and no lower one
   as many.
9. With a range, the price paid is always an announced price, and never below what a seller really
   asked.
10. A form that's out of range changes neither the price, nor any other form's answer, nor the
    report. It can only change what's trimmed from its holder's other forms that are out of range.
11. The report's chosen row is exactly what's bought and spent. No row buys more, and no lower one
    as many.
12. A holder loses to trimming only what they offered beyond their holding.
13. If nobody offers too much, trimming changes nothing but the added column.

## Other rules that a user would notice
- A form is entered at the lowest announced price that's at or above its ask, or with no range at
  its ask. An ask of `any` is entered at the lowest announced price, and is refused with no range.
- Every price at which a form is entered is a candidate, even if that form can't sell, and no other
  price is. The report has a row for each.
- Forms that add up to more than their holder has are refused, unless trimming is chosen. Then the
  excess comes off the highest ask first, going by what each form really asked, with `any` below
  even 0.01. Among equal asks it comes off the later form first (question 1).
- A trimmed form counts as a form for the shares that it has left, with the minimum that was written
  on it (question 2). A form with none left is `void`, whatever it asked. It's entered at no price,
  and the other forms are answered as if it had never been sent.
- A form is checked as it was written, even if it ends up void. So trimming doesn't excuse a minimum
  that's more than the shares written, or a form for no shares.
- Only a range puts a ceiling on the price. If the budget covers every offer at the highest
  candidate, that's the price.
- A form that asks more than the highest announced price is `out_of_range`, unless it's void. It's
  still checked, and counts towards what its holder may offer. A holder whose forms are all out of
  range or void has no place in the draw.
- The report's factor is 0.0000, and not blank, if forms without priority stand but those with it
  leave them nothing.
- A holding is small if it has fewer than 100 shares (the caller can change the number), going by
  the register and not by the forms. It has priority only if all of it is offered at or below the
  price, so not if part of it is out of range.
- If the small holdings alone cost more than the budget, they are cut, withdrawn and drawn among
  themselves, by the same rules as the other offers.
- The shares that a withdrawal frees go to the offers that still stand. The draw only has what is
  left once those are bought in full.
- A minimum is compared with the offer's proportional share rounded down, and all the offers that
  fall short are withdrawn together.
- A minimum belongs to its form, and not to the holder's forms taken together.
- A minimum of 0 is the same as none.
- Ids are compared exactly, so `Ann` and `ann` are two holders, and so are names with look-alike
  letters from different alphabets. Linking one person's accounts under one id is the register's
  job.
- An id can't be empty, or begin or end with a space, since a stray space would turn one holding
  into two. That's any of Unicode's white space, such as a tab or a no-break space.
- Two ids that differ only in hidden characters, in the kind or number of spaces between words, or
  in how an accent is typed can't both be holders, or both be forms. The second is refused, and not
  merged with the first. Either is fine by itself, as long as it's always written the same way.
- A file needn't end with a line break, so one that was cut short may go unnoticed.
