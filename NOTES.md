# Notes

## Open questions about the spec
- **A marble exactly as wide as the gap.** SPEC.md says both "where the gap first exceeds its width" and "the first opening wide enough for it". The program follows the first: the marble rolls on. To match, an order for 17–21 mm takes 17.0 and not 21.0, so rails at 17 and 21 sort for it exactly.

## Rules that must always hold
1. A marble drops at the first opening that's wider than it. If the way down is blocked it waits there, and never rolls past.
2. A marble never grows larger.
3. Every lump delivered is on a belt, in a machine, in a bin, sold or scrapped, even if I rebuild the works as it runs.
4. A full belt holds up whatever feeds it. Nothing holds more than it has room for.
5. I'm paid for marbles that fit the order, once each, and for no others.
6. I can't spend money that I don't have, or make any by building and removing things.
