# Notes

## Open questions about the spec
- A letter may only be in a word that a row lacks, as "J" is in Ivan Petrov Jr./Иван Петров. That row's pieces are a last resort and the letter is silent there, so "Jonas" gets "Онас". Should such a name be refused instead?
- If a padded row has that letter too, each row could spell the name without the other, so rules 20 and 22 can't both hold. The padded row's pieces are used, since they spell the letter. Is that the right order?

## Rules that must always hold
1. An alignment accounts for every character of the name and of the spelling, once and in order.
2. An alignment uses only correspondences that were learned from my pairs.
3. If I trained on a name, the spelling that I recorded comes first.
4. I'm never offered the same spelling twice.
5. If my name has a character that no training name had, I'm told which. It's never dropped.
6. A pair that aligns badly is flagged, so that I can check it.
7. The search is bounded: its work grows with the length of the name, and not with the number of possible spellings.
8. A few swapped or copied rows in a list between two scripts are flagged: at least while they're no more than a tenth of the different pairs, and within the limit that README.md gives. They don't put the wrong script into the first spelling of a name that the good rows can spell and that I didn't record.
9. A good pair isn't flagged just because its two sides share characters.

When names are taken as written, those all hold apart from case and copied separators, and so do these:

10. A known word keeps its spelling inside a longer name. Unless I recorded that whole name, the first candidate gives the word the spelling that ranks first among its unflagged rows.
11. An alignment covers the name exactly as I typed it and the spelling exactly as I get it, capitals and separators included.
12. Apart from rows that match exactly, changing a name's case changes only the case of its candidates. The exception is Turkish "ı" and "i", which stay different letters though "I" is the capital of both. "I" is read as "i", and where two spellings become the same in capitals, only the first is offered, as rule 4 says.
13. A separator that I named never gets a name refused. It's copied only where my unflagged rows don't teach it, the alignment marks it, and nothing else is ever copied.
14. A separator by itself only turns into letters if my unflagged rows spell it so after that same word, or after at least three different words.
15. A word beside a separator ends and begins as a whole name would, unless the separator is taught and my unflagged rows show otherwise. That's so even where another word needs a flagged row. A row whose words are spelled as they would be alone shows nothing.

With a house style, rules 2, 3, 8, 10, 14 and 15 are about the spellings before the replacements are made. The others hold as they are, and so do these:

16. A style changes only the characters that I listed. When names are taken as written, that's in either case, and never a separator that I named.
17. A style never changes whether a name is refused, or why.
18. The replacements are made in every spelling and its alignment, once at most for each character. The candidates keep their order, and a recorded one still counts as recorded. Where two become the same, only the first is offered, as rule 4 says, and it doesn't get the other's count or share.
19. A style is for one request, and doesn't change the model.

And when names are taken as written, with or without a style:

20. A row with white space at the start or end of either side is flagged, and doesn't change the spelling of another name that the other rows can spell.
21. A word that has a spelling alone is never left out of a prediction, unless an unflagged row leaves out that same word, ignoring case. Rules 8, 20 and 22 come first.
22. A row that lacks a word, as README.md defines it, is flagged, and doesn't change the spelling of another name that the other rows can spell. It still comes first for its own name.

## Other rules
- Of a name's several recorded spellings, the commonest comes first, and in a tie the earliest. The others follow it, ahead of any prediction.
- A flagged pair still comes first for its own name.
- A pair with a negative fit doesn't teach the model about surroundings, whatever threshold is later passed to `suspects`. Its pieces still count as learned, but those that only such pairs have are a last resort, for a name that the other pairs can't spell.
- A pair in the wrong script gets the fit that it would have if no other pair used any of its pieces, and all of them are its `odd_pieces`.
- A pair that's given several times counts once in learning. Its repeats only decide the order of that name's recorded spellings.
- A piece has one character on at least one side. Its source is never empty, so an added letter joins its neighbor's group.
- If a target is more than `max_group` times as long as its source, that pair's groups stretch to fit, so that every pair aligns.
- An alignment of a training pair stays within 32 characters of an even pace through the target. Only a pair far longer than a name could notice.
- A character counts as seen only if a source had it. One that only targets had is unseen.
- Only pairs with exactly the same source or target are kept from bearing each other out. Mistakes that are nearly the same, such as vadim/людмила and vadima/людмилы, may go unflagged.
- A good pair that looks like a copied row is flagged, such as a lone 1905/1905 or "lev xiii"/"лев xiii".

When names are taken as written:
- Rows that differ only in case are repeats of one pair, and `:recorded(times)` counts them all. Among the rows that match exactly, only those rows decide the order, and which capitals a spelling gets.
- White space is Unicode's, so a tab or a no-break space counts, and a zero-width space doesn't.
- In rule 22, any of a word's recorded spellings counts, even one with a low fit, and a separator at the spelling's edge is ignored. Rows that are padded or in the wrong script have no say in what a word gets alone.
- In rule 22, a target's words are also divided by white space and punctuation that I didn't name, unless a row has that character inside a word, as 민준/Min-jun has the hyphen. White space is only inside a word if that row's source has it too. A row with fewer words is also flagged if it lacks one when all such characters divide.
- A target with no word at all, as in Ivan/-, is left to the ordinary fit.
- A row that lacks a word is aligned word by word, with the left-over words silent. It gets its fit and `odd_pieces` as a row in the wrong script does.
- Each way that a flagged pair was written is a suspect of its own, with its own rows. They all have the same fit.
- A known word's spellings are weighted by their rank alone, and not by their counts or their neighbors.
- As few separators are copied as possible. One that's only taught as dropped is copied if the name has nothing but separators.
- Beside a known word, a group fits only if it leaves that word's spelling alone. So " "→"ь-" doesn't fit after one, and "a "→"а" only fits if the word's own last piece is a→а.
- A mark, such as a vowel sign, counts as a letter in rule 14, and a digit doesn't.
- A separator that starts a name follows no word. So such a row isn't one of the three, and its letters aren't used at the start of another name unless three words teach them.
- Beside any other word, a group with some of its letters, such as "y "→"й", fits only if it leaves the word as it's spelled alone, or the rows show that change. The exception is where a word of the name has no spelling alone, and may need the group.
- Letters that a separator puts against a word, as " "→"as " does, are part of that word's ending or beginning in rule 15. With no white space, punctuation or separator among them, they go to the word before. Where they don't fit, the separator is spelled in another way, or else copied.
- Rule 15 is judged on the first candidate. Where that keeps a group or a changed edge, the later candidates may have other endings or beginnings there.
- In rule 21, a row leaves out a word if its alignment spells that word as nothing, and its target has fewer words than its source. Even then, a new name only leaves it out beside a taught separator.
- In rule 21, a word that's spelled with only white space or separators counts as left out, and so does one whose group belongs to the next word. A name is refused if one word could only be spelled by a group that loses another.
- A recorded spelling of the whole name is offered as it is, even from a flagged row that leaves out a word.
- A word of the spelling that starts in a separator follows the name's next word, or else its last.
- A group counts as taking in a whole word if that word's earlier letters are all silent, so the next word decides the capitals there too.
- Punctuation is Unicode's, so a separator that's spelled with a symbol such as "+" only divides the spelling's words if I named that too.

With a house style, when names are taken as written:
- A replacement goes by the letter, and not by how its capital looks. So the "I" that's made from "ı" is replaced with "ı" and not with "i", and the "ԵՒ" that's made from "և" is replaced whole.
- "σ" and "ς" are one letter to replace. A sigma that a style puts in has the form that I gave, wherever it is in the word.
- A letter that replaces a character without case, such as an apostrophe, is small, unless its word of the spelling has two or more capitals and no small letters.
- A character may be replaced by a separator. That isn't marked as copied, and the letter after it gets no capital.
