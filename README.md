# translit
This Stet package learns how names are spelled in another script from pairs that you give it, with no handwritten rules. It proposes ranked spellings for a new name, shows how each lines up with the name, and flags the pairs that look like mistakes.

## Spelling full names
Add the package with `stet add PATH/TO/THIS/FOLDER local/translit`. Then learn from your list, check the rows that it flags, and ask for a name.

```stet
import local/translit { Options, Pair }

fn main() {
  pairs = [
    Pair { source: "Sasha", target: "Саша" },
    Pair { source: "Masha", target: "Маша" },
    Pair { source: "Shura", target: "Шура" },
    Pair { source: "Sara", target: "Сара" },
    Pair { source: "Rus", target: "Рус" },
    Pair { source: "Mara", target: "Юлий" },  // A mistake.
  ]

  // A space, a hyphen, a comma and a period separate words.
  model = translit.learn(pairs, Options { names: :as_written(" -,.") })
  for suspect in model.suspects() {
    Console.print("Check {suspect.pair.source}/{suspect.pair.target}")
  }

  best = model.suggest("RUSHA, Masha")[0]
  Console.print(best.spelling)
  Console.print("{best.alignment}")
}
```
It prints:
```text
Check Mara/Юлий
РУША, Маша
[R→Р, U→У, SH→Ш, A→А, [,], [ ], M→М, a→а, sh→ш, a→а]
```
The last line is the *alignment*. Each *piece* of it is a group of the name's characters and what they became, and one in brackets is a separator that was copied.

This takes names **as written**: case is ignored in learning, the spelling gets the name's capitals, and the separators that you name divide words. Without that option, names are **exact**, so "S" and "s" are unrelated and a space is like any letter. Use exact names if a capital is a different letter in your romanization.

The demo learns from 154 Russian names. Build it with `stet build demo/main.stet -o tmp/demo`, and try `tmp/demo Gorbachev "Anna Petrova"`. Most examples below add a row to its list.

## The calls
- **`learn(pairs, options)`** returns a model that spells sources as targets. For the other direction, swap them. It fails with `EmptySpelling` if a pair has an empty side. Besides `names`, the options are `max_group`, the most characters in a group (4), and `rounds`, how often the pairs are aligned (10). A model isn't saved, so keep the pairs and learn again.
- **`model.suggest(name, limit, beam_width, style)`** returns from 1 to `limit` (5) candidates. The name's recorded spellings come first, the commonest first and in a tie the earliest, and then come predictions. `beam_width` (32) bounds the search, and is the most predictions that you can get. `style` is a [house style](#house-styles).
- **`model.suspects(min_fit)`** returns the pairs whose `fit` is below `min_fit` (0), worst first. Each has its `rows` in your list, its `alignment`, and the `odd_pieces` that count against it. A row is *flagged* if its fit is below 0.
- **`model.correspondences()`** returns the pieces that were learned. A silent letter's has an empty `target`.

A candidate has a `spelling`, an `alignment` and a `basis`, which is `:recorded(times)` or `:predicted(share)`. A share ranks the spellings that were found, and isn't the chance of being right.

`suggest` fails rather than skip any part of a name:

| Failure | Why |
|-|-|
| `:unseen(characters)` | No training name had these. |
| `:only_in_groups(character, index)` | It was only learned inside groups, as "h" may be in "sh", and none fits here. |
| `:silent` | The only spelling is the empty one. |
| `:empty_name` | The name is empty. |

## Getting good results
- **Put pairs and names in one form first,** as the demo does with `unicode.nfc`. Characters are code points, so "é" and "e" with a combining accent are unrelated.
- **Give it enough pairs.** A hundred or two go a long way between alphabets, and a syllabary needs more. With only a few dozen, a good pair may be flagged just because no other resembles it. A repeated pair counts once in learning.
- **Raise `min_fit` to find single wrong letters.** A good pair's fit is usually 1 to 2, and the default only finds gross mistakes.
- **Raise `max_group` if one character stands for more than four,** as "张" does for "zhang". Otherwise the extra letters go to its neighbors.
- **Don't count on the fit to find every mistake.** It's a mean over the pair, so leave off a long part that's always right, such as a date. Mistakes that are nearly the same on both sides, such as vadim/людмила and vadima/людмилы, can bear each other out. A look-alike letter from the other script, or a row's quotation marks, can spread to other names unflagged.

These times were measured by hand, on one core:

| List | Time |
|-|-|
| 9,000 made-up single words of 8 letters, with regular spellings | Learning took about a second, and a name of 2,000 words under a second. |
| 100,000 such words of 14 letters | Learning took half a minute and up to 1 GB. |
| 4,944 real place names, taken as written | A new two-word name took about 4 ms, and 2,000 words over 5 s. |
| 5,000 rows of 32 characters | Learning took 26 s and 0.9 GB. |

A list with many full names takes up to two and a half times as long to learn if they're taken as written, and up to about twice that if any row has fewer words in its target.

## Flagged rows
A flagged row still comes first for its own name. Its pieces are a last resort, for a name that the unflagged rows can't spell. In an exact name they may then be used anywhere. With names as written, they only serve the words that need them, so "Molise" is the same in "Molise Wang" as it is alone.

Most rows are flagged for a low fit. Three kinds are also **set aside**, which means that the other rows are learned as if they weren't there, and all of their pieces are odd. Their pieces are tried after those of rows with a low fit, in this order. Exact names only have the first kind.

1. **A row in the wrong script** has its columns swapped, or one copied into the other. That is, one side has letters of the other column, and none of its own. A column's letters are the characters that are only in that column, in at least three quarters of the different pairs that have them. Copies and pairs that run against the rest are left out of that count, until the rest agree. A character that's on both sides of a row isn't that side's own letter.
2. **A padded row** has white space at the start or the end of a side, whichever separators you named. Nothing is trimmed for you, so "Yury " is recorded with its space.
3. **A row that lacks a word,** such as Mr. Ivan Popov/Иван Попов, has a target whose words are just what some of its source's words get alone, in order and in any case, with at least one left over. "Alone" means as recorded, or else as first predicted, from the rows whose two sides have equally many words. After that row, "Mr. Oleg Orlov" gets "Мр. Олег Орлов".

Some rows in the wrong script are left to the ordinary fit, where several alike can go unflagged:
- None is set aside if more than one would be for every three that were counted. So up to about a quarter of a list is found, and when half are swapped, neither half is.
- None is set aside unless each column is mostly made of its own letters, which leaves alone a list within one script.
- Swapped rows can outvote the good rows on a character of each side. That takes two scripts with many rare characters, such as hanja and hangul.
- A row with none of either column's letters isn't found, since the pairs can't tell a copied 山田/山田 from a correct 1905/1905.

The rule about lacking a word has limits too:
- A correct row may be flagged, such as Republic of Cuba/Республика Куба.
- A row whose other words are spelled in another way, such as Mr. Sidorov/Сидороф, isn't found, and can give other names stray letters.
- A letter that only a left-over word has is silent. If Ivan Petrov Jr./Иван Петров has your only "J", "Jonas" gets "Онас".

## More on names as written
Rows that differ only in case count as one pair, and a candidate that differs from an earlier one only in case is left out. `correspondences` are in small letters, while suspects, alignments and failures have your characters as you wrote them. `limit` and `beam_width` are for the whole name.

**Known words.** A word is known if it's the whole source of an unflagged row. In a longer name, every prediction gives it the spelling of one of those rows, and the first gives it the one that ranks first.

**Capitals.** Rows whose source is exactly what you typed come first and keep their own capitals, for a whole name or a known word. Otherwise each word of the spelling follows the word of the name in which it starts:

| If that word | The spelling's word | Example |
|-|-|-|
| has two or more capitals and no small letters | is all capitals | ЩУКИНА, SHCHUKINA |
| or else begins with a small letter | is all small | щукина, shchukina |
| or else | has only its first letter as a capital | Ж, Zh |

So a name from a script without capitals gets one, and Georgian counts as having none. The spelling's words are divided by the separators that you named, and by white space or punctuation that spells one of the name's separators, but not by the hyphen of "Min-ji" unless you named it. Where a group takes in a whole word and the start of the next, as "de L"→"Л" does, the next decides.
- A capital inside a new name, as in "McDonald", isn't carried over unless you record that name.
- A word that starts with a digit can get a capital inside it, so "2nd" gets "2Нд".
- Case is Unicode's, one character for one. So "STRAUSS" doesn't match "Strauß", and "ß" becomes "ẞ". "I" always counts as "i", so the Turkish "YILDIZ" doesn't match "Yıldız". Of two spellings that differ only in "ı" and "i", only the first is offered in capitals.

**Separators.** A separator is spelled as your unflagged rows teach. Where they don't teach it, or only in groups that don't fit, it's copied and its piece has `is_copied` set. So it never gets a name refused, and nothing else is ever copied.
- One row can decide how every space is spelled. After Santa Fe/Санта-Фе, "Ivan Petrov" gets "Иван-Петров".

**Separators that become letters.** A piece such as " "→"-и-" is taught everywhere if your unflagged rows use it after three different words. Otherwise it's only taught after the words that it follows there, going by the nearest word before it, in any case. So St. Petersburg/Санкт-Петербург gives "Санкт-Анна" for "St. Anna", and leaves "A. S. Pushkin" alone.
- A real custom isn't followed until three words show it, and three abbreviations that happen to share their letters teach them everywhere.
- An abbreviation that's typed in another way, such as "St Anna", can get stray letters until you add a row that's typed so.

**Words beside a separator.** A word ends and begins as it would alone. Beside a taught separator, the search may change that edge if two unflagged rows show the same change beside the same separator, or one shows it for the same word. So San Remo/სან რემო and Don Mario/დონ მარიო can give "ბენ რომანი" for "Ben Roman", though "Ben" gets "ბენი". A row shows a change where it spells a word otherwise than your one-word rows record or predict it, so one that only joins recorded words shows nothing. The change is what differs, from the edge to the nearest letter that's spelled another way.
- One row can't teach a custom, and two rows with the same quirk are taken for one.
- A change that's shown before a space isn't made before a hyphen.
- With few one-word rows, many words will seem changed, so more is left to the search.

**Words that are left out.** No prediction spells a word as nothing if it has a spelling alone, unless an unflagged row leaves out that same word. So "Anna de Luna" keeps its "de" after Pedro de Luna/Педро Луна, which is flagged, but can lose it after Pedro de Luna/Петро Луна, which isn't.
- A word stays silent if its only spelling is from a row that's set aside, since those don't change a name that the others can spell.

## House styles
If a client prints "е" for "ё", keep your list as it is, and give a style when you ask. A style is a list of replacements, each of one character by one other.

```stet
newspaper = [translit.Replacement { from: 'ё', to: 'е' }]
model.suggest("Fyodorov", style: newspaper)[0].spelling  // "Федоров" in place of "Фёдоров"
```

The replacements are made in every candidate's spelling and alignment, but not in your name or the model. Each character is replaced once at most, as it's first listed. The candidates keep their order and their `basis`. If two become the same, only the first is offered, with its own count or share, and later ones move up. With names as written, a replacement covers both cases, capitals stay where they were, and named separators are never replaced. With exact names, only the exact character is replaced.

## How it works
Expectation-maximization aligns the pairs again and again, until the pieces that they agree on win out. An n-gram model then learns which pieces follow which, and a beam search uses that to spell a name.

A pair's fit is how much more often the other pairs use its pieces than chance would. Pairs with the same source or target don't bear each other out. A character that at least three quarters of its pairs pass on, such as a digit, is *kept*. The aligner favors spelling it as itself, and that only counts against a pair whose two sides are the same.

To change the package, start with translit.stet, which has the calls and their claims. NOTES.md has the rules that must always hold, and the finer ones.

## What's proved
No call panics, and every call ends, unless memory runs out. That doesn't cover the demo.

**For exact names, with no house style**
- `learn` fails exactly when a pair has an empty side, and each correspondence is in the alignment of a training pair.
- A candidate's alignment covers the name and the spelling, completely and in order, with learned correspondences alone. No spelling is empty, and no two are the same. There are from 1 to `limit` of them, and at most `beam_width` are predictions.
- A training name is never refused. Its recorded spellings come first and in order, as far as `limit` allows, each with the right count.
- A name isn't refused if learned pieces can give it a spelling that isn't empty, however narrow the beam. If the unflagged rows' pieces can, every prediction is made of those alone. The same goes for the rows that aren't in the wrong script.
- A name fails with `:unseen` exactly when it has a character that no training name had, and the failure lists just those. It fails with `:only_in_groups` only if no learned pieces make it up, at the place where the longest run of them stops. It fails with `:silent` only if some do, and all such runs are silent.
- `suspects` returns just the pairs whose fit is below the threshold, once each and worst first, with all of their rows and an alignment of learned pieces that covers them. Working out the fit is only tested.
- A row counts as in the wrong script exactly when the rule above says so, as internal/script_rule.stet words it. It's then flagged with all of its pieces odd, which holds because its fit is capped below zero.
- Sharing characters never puts a row in the wrong script, though the ordinary fit may still flag it.
- If up to a quarter of a list's different pairs are swapped or copied, the rule finds those and no others, on four conditions (internal/script_laws.stet):
  - Each good row has its column's letters on each side and none of the other's, and any other character in it is on both sides.
  - Each wrong row has a letter that a good row has.
  - A letter that's in several rows, not counting copies, is in more good rows than swapped ones.
  - The good rows share no characters, or fewer kinds than either column has letters that are in a tenth of those rows.

**For names as written, with any house style**

These rely on two jobs that are only tested: turning letters into small ones, and reading your separators.
- The first point above holds for the pairs in small letters.
- A padded row is set aside with a fit below zero. So is one that's found to lack a word, which only happens if its target has fewer words, going by your separators. The rest count as in the wrong script exactly when the rule says so of them alone. Finding the white space, and which rows lack a word, is only tested.
- An alignment covers the name as you typed it and the spelling as you get it, and a copied piece is the same on both sides. No spelling is empty, and no two differ only in case. There are from 1 to `limit` of them, and at most `beam_width` are predictions.
- The search uses only learned pieces and copied separators. That you get those same letters, with just their capitals changed, is only tested.
- A name fails with `:unseen` exactly when it has a character that's no separator and that no training name had in any case, and the failure lists just those. `:only_in_groups` gives one of the name's characters and its index. That it's the one at fault is only tested, and so is that a name which can be spelled isn't refused.
- Each suspect is one of your pairs as you wrote it, with all of its rows and an alignment that covers it. Their fits are below the threshold, worst first. That none is left out is only tested.

**For house styles**
- A style never changes whether a name is refused, or why. The alignments still cover the name and the spelling, no spelling is empty, no two are the same, and there are from 1 to `limit` of them.
- For exact names, each candidate is one of the name's spellings with just the replacements made, and the first stays first.

## What's only tested
None of the following is proved. Most of it is tried on generated lists, often against a plain version of the rule.
- The groups and the predictions are good, and mistakes get a low fit and don't spoil similar names. These tests use a made-up custom of spelling, and the demo's names.
- Rows that are set aside change nothing for the others. Rows in the wrong script are found in lists outside the four conditions, and good rows aren't flagged for sharing characters.
- For names as written, recorded spellings come first and in order, known words keep their spellings, the capitals follow the table, and case changes nothing else. Flagged rows' pieces are tried in order, and only serve the words that need them.
- Separators, the edges of words and words that are left out follow the rules above. That several rows' changes are followed is only tried on examples.
- With a house style, the later candidates keep their order, and only repeats are left out. For names as written, the right characters are replaced in the right case, and the first candidate and each `basis` are kept.
- The fit, the odd pieces, the kept characters, the chances of alignments, the n-gram probabilities, and the order and shares of predictions are worked out correctly.
- The search's time grows only with the name's length. What's proved is that it keeps at most `beam_width` partial spellings at each position, besides silent ones.
- `max_group` and `rounds` are obeyed, and a repeated pair counts once. `correspondences` and `:unseen` list each item once, `:unseen` is in order, and `EmptySpelling` names the right row.
