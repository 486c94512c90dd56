# Reviews

## 2027-01-08, of 7cd6b3f

One bug was found. Every show below is for 4 servings, and is opened after its ingredients.

### Bug: a cue says `nothing` though the cook owns a spoon or a scale that measures it exactly

The host sends `INGREDIENT milk 4cup`, then `ADD 6tbsp milk | for the yeast` and `ADD rest of milk`. A cook joins with `4 us 1cup 15ml 5ml`.

**The right answer** is about `6 x 15ml`, and then `3 x 1cup + 10 x 15ml`. Rule 4 in NOTES.md says that what I've added is within 5% of the host's share, "or as near as my tools allow", and these tools make both amounts exactly.

**The broker sends** no milk for the yeast:

    LIST milk: 4 x 1cup
    CUE 1 ADD milk: nothing | for the yeast
    CUE 2 ADD milk: 4 x 1cup

A cook who calls the same spoons `1tbsp 1tsp` gets the exact amounts. These go wrong too:

| Ingredient and cues | Cook | Right | Sent |
|-|-|-|-|
| `milk 1cup`, `ADD 1tbsp milk` | `4 us 1cup 1/2cup 1/3cup 1/4cup 15ml 5ml` | `1 x 15ml` | `nothing` |
| `milk 1l 1l=1kg`, `ADD 100ml milk` | `4 metric 250ml scale=1g` | `100g on the scale` | `nothing` |
| `flour 500g 1cup=125g`, `ADD 450g flour`, `ADD rest of flour` | `4 us 1cup scale=1/8oz` | a rest of `1-3/4oz on the scale` | a rest of `nothing` |

The last two cooks get the right answer if they don't mention their cup.

NOTES.md's line on when preferred tools give way allows these answers, and so do the claims, but rule 4 doesn't. If the owner does want them, it's rule 4 that has to change.

### For the owner to decide

README.md or NOTES.md allows each of these, but a cook could be hurt by it.

1. **A time or a temperature can be scaled.** At 2 servings, `SAY bake {25} minutes at {180}C` reads `bake 13 minutes at 90C`, and the host gets `OK`. This is the open question in NOTES.md.
2. **What's nearly a figure isn't scaled, and the host isn't told.** At 2 servings, `{1.5} lemons`, `{2cups}`, `{1L}`, `{1,000g}` and `{6-8}` stay as they are, beside a `{12}` that became `6`.
3. **A figure can name a tool that the cook doesn't own.** At `2 us scale=1g`, `SAY keep {1/3cup} back` reads `keep 0.17cup back`. SPEC.md says that only the cook's own tools are named, and the ticket says that the unit stays the host's.
4. **An extra keeps the list's tools, however badly they fit.** After the flour cues in the table, `MORE 60g flour` is `nothing` and then `MORE 5g flour` is `1 x 1cup`, though the cook has a scale. With `INGREDIENT sugar 1tsp`, `MORE 1cup sugar` gives `4 us 1cup` `768pinch by eye`.
5. **`LEAVE` can drop an ingredient altogether.** With `INGREDIENT water 1l`, `ADD 100ml water` and `LEAVE water`, a cook at `4 metric 250ml` adds no water at all.
6. **A step can be all or nothing.** At `4 metric 100ml 1tbsp`, half of 25 ml is all of it. With `INGREDIENT lemon 1`, `ADD 1/8 lemon` is `nothing`, even at the host's servings.
7. **Strangers can take every cook's place.** With a limit of 256 open files, 140 idle joins turned the next cook away. The host still got in.

### What was tried, with no fault

All of it was on the built broker, over sockets.

- **Sums and tools.** About 200,000 random joins and 6 million cues, with everyday and extreme amounts, densities and tools, were read back with exact fractions. Every total added up, every tool outside a note was owned, and every figure was scaled as the ticket says.
- **Odd text.** Nested, touching and unpaired braces, rounding around 10, emoji, Persian, no-break spaces, direction marks, CRLF, lines of 1,024 and 1,025 bytes, a line cut short, and a cook's lines sent back as a host's.
- **Callers.** Another host's show, a host after 40 wrong tokens, four connections racing the same 300 numbered cues, and a show deleted and its name used again while cooks caught up.
- **Saved data.** Eight kills while cueing lost no cue that had its `OK`. A second broker on the same folder and a journal cut short were refused, and a folder reached through a link opened. A show saved before there were figures read the same, and scaled its next cue.
- **Size.** A cue reached 10,000 cooks in 0.2 s, after 70 s of silence. A host's 100 largest shows read the same after a restart. The slowest replay was 10 s, for 2,000 extras and 24 uneven jugs.
