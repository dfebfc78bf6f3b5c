# Notes

## Open questions
- **Is a junction ever too full to wait in?** SPEC.md gives capacities only to passages, so any number may queue at any place. A real crush at the foot of the stairs would be slower.
- **What about an open passage whose capacity rounds down to nobody?** The plan is refused, with advice to use a longer step or to close the passage. Otherwise people would be called cut off because of rounding alone.
- **Which time should widening shorten?** Stairs are ranked by the quickest time, and not by the signed one, since the signs would be planned again after any building work.

## Rules that must always hold
1. Every person is counted exactly once, as reaching an exit or as cut off.
2. Nobody is called cut off who has a way out.
3. No passage carries more than its whole-number capacity in a step, both directions together, and closed ones carry nobody.
4. Following the proposed signs never leads in a circle, and ends at an exit.
5. The quickest time can really be walked, and nothing is quicker.
6. Rounding never makes a passage look wider or shorter than it is.
