# Notes

## Open questions about the spec
- **May a restricted gift pay for scaffolding?** We say yes, up to all of it, if that scaffold is the cheapest way to reach a job of the gift's purpose that's done from it. The gift would have paid as much for that job alone, and other jobs then share for nothing. A donor who expects the cost to be split would need another rule.
- **May other work go ahead while urgent safety work is short of money?** We say only with money that the safety work can't use. The rest is held for it, even if that leaves an urgent leak unmended.
- **Which urgent safety items come first, when the money won't cover them all?** Nothing ranks one danger above another, so the plan funds as many as it can.
- **How is worsening measured?** By the rise in the surveyor's estimate for the repair, in pounds a year. That includes inflation.

## Rules that must always hold
1. A defect stays open until someone closes it or records its repair, even if a new survey leaves it out.
2. A restricted gift pays only for its stated purpose.
3. A scaffold that several jobs share is costed exactly once.
4. An urgent safety item is either funded in full or shown first as a shortfall, and money that it could use never goes to lesser work while it waits.
5. No fund spends more than it has.
6. Nothing is counted twice or half saved: adding a file again, or adopting a year's plan again, counts once, and a run that fails changes nothing.

## Other rules
