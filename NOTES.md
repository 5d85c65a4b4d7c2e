# Notes

## Open questions about the spec
The first four questions' examples add rows to the demo's good pairs.
1. **Should mistakes that are nearly the same on both sides be caught?** Only pairs with exactly the same source or target are kept from bearing each other out. With vadim/людмила and vadima/людмилы, one goes unflagged, and "vadimov" first gets "людмов". Three half-copied rows like "ivan petrov"/"иван petrov" aren't flagged either. The alternative is a measure of likeness, which would also flag more good names that are rare.
2. **Should one bad part flag a pair whose other parts are good?** The fit is a mean. If every row ends with a date, "vadim 1807-8-8"/"людмила 1807-8-8" isn't flagged. The alternative is to judge a pair by its worst stretch, which would also flag good names with one irregular part.
3. **Should a good pair that looks like a copied row be flagged?** Rules 8 and 9 pull both ways, and today it is. A lone 1905/1905 is flagged, since it looks just like a copied 山田/山田. So is 1905-07/1905-07 where hyphens are otherwise only in targets, and a lone "lev xiii"/"лев xiii", since other rows spell those letters differently. The alternative is to let such rows pass, along with the real copies that look like them.
4. **Should a flagged pair's pieces be kept to the part of a name that needs them?** Today they may be used anywhere in a name that the unflagged pairs can't spell. With manfred/юлия and joe/джо both flagged, "jalfred" first gets "джаля". The alternative is to rank by fewest such characters first, and only then by probability.
5. **Is the limit on a swapped block acceptable?** In a made-up list of 200 names from hanja to hangul, swapping all the rows with one surname left some unflagged more often than not, since no good row has that surname. README.md gives this as a limit of the one simple rule. The alternative is to find the best split of all the characters into two scripts, which is a harder rule to state.

## Rules that must always hold
1. An alignment accounts for every character of the name and of the spelling, once and in order.
2. An alignment uses only correspondences that were learned from my pairs.
3. If I trained on a name, the spelling that I recorded comes first.
4. I'm never offered the same spelling twice.
5. If my name has a character that no training name had, I'm told which. It's never dropped.
6. A pair that aligns badly is flagged, so that I can check it.
7. The search is bounded: its work grows with the length of the name, and not with the number of possible spellings.
8. A few swapped or copied rows in a list between two scripts are flagged: at least while they're no more than a tenth of the different pairs, and within the limit that README.md gives. They don't put the wrong script into the first spelling of a name that the good rows can spell and that I didn't record.
9. A good pair isn't flagged just because its two sides share characters.

## Other rules
- Of a name's several recorded spellings, the commonest comes first, and in a tie the earliest. The others follow it, ahead of any prediction.
- A flagged pair still comes first for its own name.
- A pair with a negative fit doesn't teach the model about surroundings, whatever threshold is later passed to `suspects`. Its pieces still count as learned, but those that only such pairs have are a last resort, for a name that the other pairs can't spell.
- A pair in the wrong script gets the fit that it would have if no other pair used any of its pieces, and all of them are its `odd_pieces`.
- A pair that's given several times counts once in learning. Its repeats only decide the order of that name's recorded spellings.
- A piece has one character on at least one side. Its source is never empty, so an added letter joins its neighbor's group.
- If a target is more than `max_group` times as long as its source, that pair's groups stretch to fit, so that every pair aligns.
- An alignment of a training pair stays within 32 characters of an even pace through the target. Only a pair far longer than a name could notice.
- A character counts as seen only if a source had it. One that only targets had is unseen.
