# Notes

## Open questions about the spec
Each has the answer that the program uses until the owner gives another.

1. **Which price?** The lowest at which the budget buys the most shares. The other common rule, the
   lowest price that uses up the budget, lets one share offered at a huge price set everyone's
   price.
2. **Is the price revisited after withdrawals?** No, since the spec finds it first, and so the seed
   can't move it. An offer can therefore set the price and then be withdrawn, which leaves the
   company paying more than any actual seller asked, or leaves money unspent. An offer whose minimum
   alone costs more than the budget at a price doesn't count toward that price.
   **This can cost nearly the whole budget,** even through an offer that no seed would accept:
   - The budget is 1,000,000. Ann offers 1,000 shares at 10.00, and Bob 1,001 at 999.00, all or
     nothing. Bob is withdrawn, and Ann is paid 999,000.00 for shares that she offered for
     10,000.00.
   - The budget is 10,000. Ann offers 1 share at 10.00, Bob 1,000 at 10.00, all or nothing, and Cy
     5,000 at 10.01. Bob is withdrawn, and the company buys 1 share.

   A ceiling on the price would limit the first. Finding the price again without the withdrawn
   offers would stop both, but then the seed could move it.

## Rules that must always hold
1. Every seller gets the same price, and never less than they asked.
2. The company never spends more than its budget.
3. A conditional offer sells at least its minimum, or nothing.
4. Splitting a holding across several forms never earns small-holder priority.
5. Every share offered is either bought or returned, and nobody sells more than they hold.
6. Qualifying small holdings are bought first, and the other offers are cut in proportion.
7. The same register, forms, terms and seed give the same result, in whatever order they are listed.

## Other rules that a user would notice
- There's no ceiling on the price. If the budget covers every offer at the highest ask, that ask is
  the price.
- A holding is small if it has fewer than 100 shares (the caller can change the number), going by
  the register and not by the forms. It has priority only if all of it is offered at or below the
  price.
- If the small holdings alone cost more than the budget, they are cut, withdrawn and drawn among
  themselves, by the same rules as the other offers.
- The shares that a withdrawal frees go to the offers that still stand. The draw only has what is
  left once those are bought in full.
- A minimum is compared with the offer's proportional share rounded down, and all the offers that
  fall short are withdrawn together.
- A minimum belongs to its form, and not to the holder's forms taken together.
- A minimum of 0 is the same as none.
- Ids are compared exactly, so `Ann` and `ann` are two holders, and so are names with look-alike
  letters from different alphabets. Linking one person's accounts under one id is the register's
  job.
- An id can't be empty, or begin or end with a space, since a stray space would turn one holding
  into two. That's any of Unicode's white space, such as a tab or a no-break space.
- Two ids that differ only in hidden characters, in the kind or number of spaces between words, or
  in how an accent is typed can't both be holders, or both be forms. The second is refused, and not
  merged with the first. Either is fine by itself, as long as it's always written the same way.
- A file needn't end with a line break, so one that was cut short may go unnoticed.
