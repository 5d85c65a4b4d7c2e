# Notes

## Open questions about the spec
There are none.

## Rules that must always hold
1. An alignment accounts for every character of the name exactly as I typed it, and of the spelling exactly as I get it, once and in order. That includes capitals and separators.
2. An alignment uses only correspondences that were learned from my pairs.
3. If I trained on a name, the spelling that I recorded comes first, even if its row is flagged.
4. I'm never offered the same spelling twice.
5. If my name has a character that no training name had, I'm told which. It's never dropped.
6. A pair that aligns badly is flagged, so that I can check it. A good pair isn't flagged just because its two sides share characters.
7. The search is bounded: its work grows with the length of the name, and not with the number of possible spellings.
8. A row that's set aside, as README.md defines it, is flagged, and its pieces are a last resort.
   - A few swapped or copied rows in a list between two scripts are set aside: at least while they're no more than a tenth of the different pairs, and within the limit that README.md gives. They don't put the wrong script into the first spelling of a name that the good rows can spell and that I didn't record.
   - When names are taken as written, so is a row that's padded or lacks a word. It doesn't change the spelling of another name that the other rows can spell, except that a padded row's pieces come before those of a row that lacks a word.

When names are taken as written, rules 2 to 8 hold apart from case and copied separators, and so do these:

9. A known word keeps its spelling inside a longer name. Unless I recorded that whole name, the first candidate gives the word the spelling that ranks first among its unflagged rows.
10. Apart from rows that match exactly, changing a name's case changes only the case of its candidates. The exception is Turkish "ı" and "i", which stay different letters though "I" is the capital of both. "I" is read as "i", and where two spellings become the same in capitals, only the first is offered, as rule 4 says.
11. A separator that I named never gets a name refused. It's copied only where my unflagged rows don't teach it, the alignment marks it, and nothing else is ever copied.
12. A separator by itself only turns into letters if my unflagged rows spell it so after that same word, or after at least three different words.
13. A word beside a separator ends and begins as a whole name would, unless the separator is taught and my unflagged rows show otherwise. That's so even where another word needs a flagged row. A row whose words are spelled as they would be alone shows nothing.
14. A word that has a spelling alone is never left out of a prediction, unless an unflagged row leaves out that same word, ignoring case. Rule 8 comes first.

With a house style, rules 2, 3, 8, 9, 12 and 13 are about the spellings before the replacements are made, and these hold too:

15. A style changes only the characters that I listed, and only for that request. It never changes the model, whether a name is refused, or why. When names are taken as written, it covers either case, and never a separator that I named.
16. The replacements are made in every spelling and its alignment, once at most for each character. The candidates keep their order, and a recorded one still counts as recorded. Where two become the same, only the first is offered, as rule 4 says, and it doesn't get the other's count or share.

## Other rules
- A pair with a negative fit doesn't teach the model about surroundings, whatever threshold is later passed to `suspects`.
- A row that's set aside gets the fit that it would have if no other pair used any of its pieces.
- A pair's repeats only decide the order of that name's recorded spellings.
- A piece has one character on at least one side. Its source is never empty, so an added letter joins its neighbor's group.
- If a target is more than `max_group` times as long as its source, that pair's groups stretch to fit, so that every pair aligns.
- An alignment of a training pair stays within 32 characters of an even pace through the target. Only a pair far longer than a name could notice.
- A character counts as seen only if a source had it. One that only targets had is unseen.
- A good pair that looks like a copied row is flagged, such as a lone 1905/1905 or "lev xiii"/"лев xiii".

The rest are for names that are taken as written.

**Rows**
- `:recorded(times)` counts all the rows that differ only in case. Among the rows that match exactly, only those rows decide the order, and which capitals a spelling gets.
- Each way that a flagged pair was written is a suspect of its own, with its own rows. They all have the same fit.
- White space is Unicode's, so a tab or a no-break space counts, and a zero-width space doesn't.

**Rows that lack a word (rule 8)**
- Any of a word's recorded spellings counts, even one with a low fit, and a separator at the spelling's edge is ignored. Rows that are padded or in the wrong script have no say in what a word gets alone.
- A target's words are also divided by white space and punctuation that I didn't name, unless a row has that character inside a word, as 민준/Min-jun has the hyphen. White space is only inside a word if that row's source has it too. A row with fewer words is also flagged if it lacks one when all such characters divide.
- A target with no word at all, as in Ivan/-, is left to the ordinary fit.
- Such a row is aligned word by word, with the left-over words silent.

**Known words (rule 9)**
- A known word's spellings are weighted by their rank alone, and not by their counts or their neighbors.
- Beside a known word, a group fits only if it leaves that word's spelling alone. So " "→"ь-" doesn't fit after one, and "a "→"а" only fits if the word's own last piece is a→а.

**Separators (rules 11 and 12)**
- As few separators are copied as possible. One that's only taught as dropped is copied if the name has nothing but separators.
- A mark, such as a vowel sign, counts as a letter, and a digit doesn't.
- A separator that starts a name follows no word. So such a row isn't one of the three, and its letters aren't used at the start of another name unless three words teach them.

**The edges of words (rule 13)**
- Beside a word that isn't known, a group with some of its letters, such as "y "→"й", fits only if it leaves the word as it's spelled alone, or the rows show that change. The exception is where a word of the name has no spelling alone, and may need the group.
- Letters that a separator puts against a word, as " "→"as " does, are part of that word's ending or beginning. With no white space, punctuation or separator among them, they go to the word before. Where they don't fit, the separator is spelled in another way, or else copied.
- The rule is judged on the first candidate. Where that keeps a group or a changed edge, the later candidates may have other endings or beginnings there.

**Words that are left out (rule 14)**
- A row leaves out a word if its alignment spells that word as nothing, and its target has fewer words than its source. Even then, a new name only leaves it out beside a taught separator.
- A word that's spelled with only white space or separators counts as left out, and so does one whose group belongs to the next word. A name is refused if one word could only be spelled by a group that loses another.
- A recorded spelling of the whole name is offered as it is, even from a flagged row that leaves out a word.

**Capitals**
- A word of the spelling that starts in a separator follows the name's next word, or else its last.
- A group counts as taking in a whole word if that word's earlier letters are all silent, so the next word decides the capitals there too.
- Punctuation is Unicode's, so a separator that's spelled with a symbol such as "+" only divides the spelling's words if I named that too.

**House styles**
- A replacement goes by the letter, and not by how its capital looks. So the "I" that's made from "ı" is replaced with "ı" and not with "i", and the "ԵՒ" that's made from "և" is replaced whole.
- "σ" and "ς" are one letter to replace. A sigma that a style puts in has the form that I gave, wherever it is in the word.
- A letter that replaces a character without case, such as an apostrophe, is small, unless its word of the spelling has two or more capitals and no small letters.
- A character may be replaced by a separator. That isn't marked as copied, and the letter after it gets no capital.
