# Notes

## Open questions about the spec
- **Is "half the flour" half of all of it, or half of what's left?** Taken as half of all of it. The host says `rest` for what's left.
- **What if none of a cook's tools can measure an ingredient,** as with a little salt and only a cup? The cook is told an amount to judge by eye, which names no tool. They aren't turned away.
- **What if the host stops with an ingredient unused?** The cues couldn't add up to the list, so the show can't end. It can be deleted, and its cooks are told so.
- **Does "only tools that the cook owns" cover the host's own words?** Taken as no. Notes and names are passed on as written, so a host should keep amounts out of them.

## Rules that must always hold
1. My cues for an ingredient add up exactly to the total on my list.
2. I'm only told to use tools that I own.
3. My cooking times and temperatures are the host's, however many servings I make.
4. Rounding doesn't pile up: each cue makes up for what my earlier ones rounded.
5. Nothing on my list is rounded away, or blown up to fit a tool that's too big.
6. If I join late, lose my connection or the broker restarts, I get the same list and the same cues, in order.
7. Only a show's host can change it, and a numbered cue that the host sends again isn't published twice.
