# Notes

## Rules that must always hold
1. Every seller gets the same price, and never less than they really asked. With a range, it's
   always an announced price.
2. The company never spends more than its budget.
3. A conditional offer sells at least its minimum, or nothing. After trimming, every form that isn't
   void still has at least its minimum.
4. Splitting a holding across several forms never earns small-holder priority.
5. Every share written on a form is bought, returned or trimmed, and nobody sells more than they
   hold.
6. Qualifying small holdings are bought first, and the other offers are cut in proportion.
7. The same register, forms, terms and seed give the same result, in whatever order they are listed.
8. With the same seed, no other candidate would have bought more shares in the end, and no lower one
   as many. The report's rows show that, and its chosen row is exactly what's bought and spent.
9. Removing a form that's void or out of range changes neither the price, nor any other form's
   answer, nor the report. The one exception is that a form that's out of range can change what's
   trimmed from its holder's other forms that are out of range.
10. Leaving aside forms that can't keep their minimums, a holder loses to trimming only what they
    offered beyond their holding. If nobody offers too much, trimming only adds its column.
11. A name that a caller can import stays public, with the same arguments and the same meaning. That
    includes the terms and lemmas that only claims can use.

## Other rules that a user would notice
- A form that the budget can't pay for still helps to complete a small holding, since the whole
  holding is really offered.
- A minimum belongs to its form, and not to the holder's forms taken together.
- A minimum of 0 is the same as none.
- All the offers that fall short of their minimums are withdrawn together, and not one at a time.
- Form ids that differ only in leading zeros go by their text, so `07` is earlier than `7`.
- The report's factor is 0.0000, and not blank, if forms without priority stand but those with it
  leave them nothing.
- An id can't begin or end with any of Unicode's white space, such as a tab or a no-break space,
  since a stray space would turn one holding into two.
- Of two ids that look the same, the second is refused, and not merged with the first. Either is
  fine by itself, as long as it's always written the same way.
- The terms that weigh a line's shares, such as `is_fair_round`, go by its form as it was written,
  and not by what trimming left of it.
