# translit
A Stet package that learns how names are spelled in another script from pairs that you give it, with no handwritten rules. It proposes ranked spellings for new names, shows how each lines up with the name, and flags training pairs that look like mistakes.

Add it to your program with `stet add PATH/TO/THIS/FOLDER local/translit`.

```stet
import local/translit { Pair }

fn main() {
  model = translit.learn([
    Pair { source: "sasha", target: "саша" },
    Pair { source: "masha", target: "маша" },
    Pair { source: "shura", target: "шура" },
    Pair { source: "sara", target: "сара" },
    Pair { source: "rus", target: "рус" },
    Pair { source: "mara", target: "юлий" },  // A mistake.
  ])

  for suspect in model.suspects() { Console.print("check {suspect.pair.source}") }

  best = model.suggest("rusha")[0]
  Console.print("{best.spelling} {best.alignment}")
}
```
It prints:
```text
check mara
руша [r→р, u→у, sh→ш, a→а]
```
demo/main.stet is a fuller program, which learns from 154 pairs of Russian names. Build it with `stet build demo/main.stet -o tmp/demo`, and try `tmp/demo Gorbachev "Anna Petrova"`.

## The calls
| Call | What it does |
|-|-|
| `learn(pairs, options)` | Returns a model that spells sources as targets. For the other direction, swap them. It fails with `EmptySpelling` if a pair has an empty side. The options are `max_group`, the most characters in a group (4), `rounds`, how many times the pairs are aligned (10), and `names`, which is `:exact` unless you want [names as they're written](#names-as-theyre-written). |
| `model.suggest(name, limit, beam_width, style)` | Returns from 1 to `limit` (5) candidates: the name's recorded spellings, and then predictions. `beam_width` (32) bounds the search, and is also the most predictions that you can get. `style` (none) is a [house style](#house-styles). |
| `model.suspects(min_fit)` | Returns the training pairs whose `fit` is below `min_fit` (0), worst first. Each has its `rows` in your list, its `alignment`, and the `odd_pieces` that count against it. |
| `model.correspondences()` | Returns the pieces that were learned. A piece is a `source` group and its `target` group, which is empty for a silent letter. |

A candidate has a `spelling`, an `alignment` (a list of pieces) and a `basis`. That's `:recorded(times)`, or `:predicted(share)` with its share of the probability of all that the search found. A share ranks spellings, and isn't the chance of being right.

`suggest` fails rather than skip any part of a name:

| Failure | Why |
|-|-|
| `:unseen(characters)` | No training name had these. |
| `:only_in_groups(character, index)` | It was only learned inside groups, as "h" may be in "sh", and none fits here. |
| `:silent` | The only spelling is the empty one. |
| `:empty_name` | The name is empty. |

## Getting good results
- **Put pairs and names in one form first.** Characters are code points, exactly as given, so "é" and "e" with a combining accent are unrelated. So are "S" and "s", unless names are taken as written. The demo uses `unicode.nfc`.
- **Give it enough pairs.** A hundred or two go a long way between alphabets, and a syllabary needs more. With only a few dozen, a good pair may be flagged just because no other resembles it.
- **The default `min_fit` finds gross mistakes,** such as an unrelated name or a row in the wrong script. A good pair's fit is usually 1 to 2, so raise it toward that to find single wrong letters.
- **The fit can miss a mistake.** It's a mean over the pair, so leave off a long part that's always right, such as a date. And mistakes that are nearly the same on both sides can bear each other out.
- **Raise `max_group` if one character stands for more than four,** as "张" does for "zhang". Otherwise the extra letters go to its neighbors.

A model isn't saved, so keep the pairs and learn again. On one core, 9,000 names took about a second, and 100,000 longer ones half a minute and 700 MB, or 1 GB if taken as written. A list with many full names takes up to two and a half times as long if they're taken as written, since their words are also spelled alone. If any row then has fewer words in its target, learning takes up to about twice as long again, to find the rows that lack a word. A suggestion took about a millisecond, and a name of 2,000 words under a second.

## Names as they're written
To spell full names with their capitals, say so when you learn, and name the characters that separate words. The demo does this. Leave it off if a capital is a different letter in your romanization.

```stet
model = translit.learn(pairs, translit.Options { names: :as_written(" -,.") })
model.suggest("PETROV, Ivan")[0].spelling  // "ПЕТРОВ, Иван"
```

**Case.** Learning, flagging and looking up ignore it. Rows that differ only in case count once in learning, and `correspondences` are in small letters. Suspects, alignments and failures have your characters as you wrote them. A candidate that differs from an earlier one only in case is left out.

**Stray spaces.** A row is flagged at the default `min_fit` if either side begins or ends with white space, whichever separators you named. It's treated like a [row in the wrong script](#rows-in-the-wrong-script): the others are learned as if it weren't there, it's still recorded for its own name, and its pieces are a last resort, even after those rows'. Nothing is trimmed for you, so "Yury " is recorded with its space.

**Rows that lack a word.** Some targets leave out a word such as "Mr.", "van" or "Oblast". **A row lacks a word if its target's words are just what some of its source's words get alone, in order, and at least one source word is left over.** Case is ignored. "Alone" means as recorded, or else as first predicted, from the rows whose two sides have equally many words. Such a row is flagged at the default `min_fit`, and treated like one with a stray space: the others are learned as if it weren't there, it's still recorded for its own name, and its pieces are the very last resort. So after Mr. Ivan Popov/Иван Попов, "Mr. Oleg Orlov" gets "Мр. Олег Орлов".

The limit is that a row whose remaining words are spelled in another way, such as Mr. Sidorov/Сидороф, isn't found, and can still give stray letters. And a letter that only the left-over words have is learned as silent, so if Ivan Petrov Jr./Иван Петров has your only "J", "Jonas" gets "Онас".

**Separators.** A separator is spelled as your unflagged rows teach, so "Santa Fe"/"Санта-Фе" gives "Санта-Марта" for "Santa Marta". Where they don't teach it, or only in groups that don't fit, it's copied. Its piece then has `is_copied` set, and prints as `[ ]`. So a separator never gets a name refused, and nothing else is ever copied.

**Separators that become letters.** A correspondence may have nothing but separators in its source, and a letter in its target, as " "→"-и-" does. If your unflagged rows use it after at least three different words, it's taught everywhere. Otherwise it's only taught after the words that it follows in those rows, and elsewhere the separator is spelled in another way that they teach, or else copied. The word that counts is the nearest one before the separator, in any case. So St. Petersburg/Санкт-Петербург gives "Санкт-Анна" for "St. Anna", and leaves "A. S. Pushkin" alone. The limit is that this only counts words: a real custom isn't followed until three words show it, and three abbreviations that happen to share their letters teach them everywhere. Also, an abbreviation that's typed otherwise than in its row, such as "St Anna" here, can get stray letters until you add a row that's typed that way.

**Words beside a separator.** A word ends and begins as it would alone. Beside a copied separator it always does. Beside a taught one, it gets another ending or beginning if the search prefers that there, and **two of your unflagged rows show that same change beside that same separator, or one shows it for that same word.** So San Remo/სან რემო and Don Mario/დონ მარიო can give "ბენ რომანი" for "Ben Roman", though "Ben" gets "ბენი", and Natalia Orlova/Наталия Орлова changes no word. A row shows a change where it spells a word otherwise than your one-word rows would: as recorded, or else as predicted from them. The change is what differs, from the word's edge to the nearest letter that's spelled another way, such as a last "ი" left off. Letters that a separator puts against a word count as that word's, so rows that only join recorded words, such as Dakar Irak/Dakaras Irakas, show nothing even if they're aligned with " "→"as ". That correspondence then only fits where the word comes out as it does alone.

The limits are that one row can't teach a custom, and two rows with the same quirk are taken for one. A change that's shown before a space isn't made before a hyphen. And with few one-word rows, many words will seem changed, so more is left to the search.

**Words that are left out.** No prediction spells a word as nothing if it has a spelling alone, unless an unflagged row leaves out that same word, in any case. So rows that leave off a last "а" don't lose the "A" of "Ivan A Petrov", and "Anna de Luna" keeps its "de" after Pedro de Luna/Педро Луна, which is flagged for lacking a word. A row that isn't found, such as Pedro de Luna/Петро Луна, can give it "Анна Луна". The limit is that a word stays silent if its only spelling is from a row that has a stray space, lacks a word or is in the wrong script, since those don't change a name that the others can spell.

**Words that need a flagged row.** If your unflagged rows can't spell a name, flagged rows' pieces serve only those of its words that the unflagged rows can't spell alone. So if only a flagged row has a "W", "Molise" is spelled the same in "Molise Wang" as it is by itself.

**Known words.** A word is known if it's the whole source of an unflagged row. In a longer name, every prediction gives it the spelling of one of those rows, and the first gives it the one that ranks first. Spellings recorded for the whole name still come before any prediction. `limit` and `beam_width` are for the whole name.

**Capitals.** Rows whose source is exactly what you typed come before rows that match only in another case, and their spellings keep their own capitals. That goes for known words too. Otherwise each word of the spelling follows the word of the name in which it starts:

| If that word | The spelling's word | Example |
|-|-|-|
| has two or more capitals and no small letters | is all capitals | ЩУКИНА, SHCHUKINA |
| or else begins with a small letter | is all small | щукина, shchukina |
| or else | has only its first letter as a capital | Ж, Zh |

So a name from a script without capitals gets one. Georgian counts as having none.

The spelling's words are divided by the separators that you named, and by any white space or punctuation that one of the name's separators is spelled with. So with only the space named, Santa Fe/Санта-Фе gives "Санта-Марта" for "Santa Marta". Elsewhere, a character that you didn't name divides nothing, as in "Min-ji". Where a group takes in a whole word and the start of the next, as "de L"→"Л" does, the next decides the capitals.

**The rule's limits.**
- A capital inside a new name, as in "McDonald", isn't carried over. Record such a name, and it keeps its capitals.
- Case is Unicode's, one character for one, with no language's own rules. So "STRAUSS" doesn't match "Strauß", and "ß" becomes "ẞ" in capitals. "I" always counts as "i", so the Turkish "YILDIZ" doesn't match "Yıldız". Two spellings that differ only in "ı" and "i" are the same in capitals, and there only the first is offered.

## House styles
If a client prints "е" for "ё", keep your list as it is, and give a style when you ask. It's a list of replacements, each of one character by one other.

```stet
newspaper = [translit.Replacement { from: 'ё', to: 'е' }]
model.suggest("Fyodorov", style: newspaper)[0].spelling  // "Федоров", with yo→е in its alignment
model.suggest("Fyodorov")[0].spelling                    // "Фёдоров"
```

- The replacements are made in every candidate's spelling and alignment, whether it's recorded or predicted, and in known words too. Your name isn't touched, nor is the model, and a style never changes whether a name is refused, or why.
- Each character is replaced once at most, so one replacement never acts on another's result. If you list a character twice, the first counts.
- The candidates keep their order and their `basis`. **If two become the same, only the first is offered,** with its own count or share, and later ones move up to fill `limit`.
- If names are taken as written, a replacement covers both cases, whichever you give it in, and capitals stay where they were. The separators that you named are never replaced. With exact names, only the exact character is replaced.

## Rows in the wrong script
In a list between two scripts, a row whose columns are swapped, or that has one column copied into the other, is flagged at the default `min_fit`. The other rows are learned as if it weren't there. It's still a recorded spelling of its own name, but its pieces are only used for a name that the other rows can't spell.

**The rule: a row is flagged if one side has letters of the other column, and none of its own.** A column's letters are the characters that are only in that column, in at least three quarters of the different pairs that have them. Copies, and pairs that run against the rest of the list, are left out of that count, again and again until the rest agree. A character that's on both sides of a row doesn't count as that side's own letter. Spaces, hyphens and digits that the columns share are nobody's letters.

**Its limit.** The rule leaves these rows to the ordinary fit, where several alike can bear each other out and go unflagged:
- All of them, if it would flag more than one for every three that were counted. So it finds up to about a quarter of a list, and when half are swapped, it flags neither half.
- All of them, unless each column is mostly made of its own letters. That leaves alone a list between two spellings in one script.
- Swapped rows that outvote the good rows on a character of each side. That takes two scripts with many rare characters, as when all the rows with one surname are swapped in a list from hanja to hangul.
- A row that has none of either column's letters. If no good row has those characters, the pairs can't tell a copied 山田/山田 from a correct 1905/1905.

## How it works
Expectation-maximization aligns all the pairs again and again, until the pieces that they agree on win out. An n-gram model then learns which pieces follow which, so "c" can be spelled one way before "e" and another before "a". A beam search uses that to spell a name.

A pair's fit is how much more often the other pairs use its pieces than chance would. Pairs that have its source or its target are left out, so rows that all say "unknown" don't bear each other out.

A character is *kept* if at least three quarters of the pairs that have it in the source have it in the target too, as often with digits and hyphens. The aligner favors spelling it as itself, and that never counts against a pair unless its two sides are the same.

## What's proved
**No call panics, and every call ends,** unless memory runs out. That doesn't cover the demo.

The first five lists below are for exact names with no house style. Less is proved for names as they're written and for house styles, which have the last two.

**Learning**
- `learn` fails exactly when a pair has an empty side.
- Each learned correspondence is in the alignment of a training pair.

**Candidates**
- A candidate's alignment covers the name and the spelling, completely and in order, with learned correspondences alone. No spelling is empty.
- No two candidates have the same spelling. There are from 1 to `limit` of them, and at most `beam_width` are predictions.
- A training name is never refused. All of its recorded spellings, as far as `limit` allows, come before any prediction: the commonest first, and in a tie the earliest. Each says how many times it was given.
- If the pieces of the pairs whose fit is 0 or more can give a name a spelling that isn't empty, every prediction for it is made of their pieces alone. For any other name, the pieces that only flagged pairs have may be used anywhere in it.

**Refusals**
- If learned pieces can give a name a spelling that isn't empty, the name isn't refused, however narrow the beam.
- A name fails with `:unseen` exactly when it has a character that no training name had, and the failure lists all such characters and no others.
- It fails with `:only_in_groups` only if no learned pieces make it up, and the failure gives the character and the index where the longest run of them stops. It fails with `:silent` only if some do make it up, and all such runs are silent.

**Suspects**
- `suspects` returns each training pair whose fit is below the threshold, once and worst first, and nothing else. Working out the fit is only tested.
- A suspect's `rows` are all the indexes of its pair in your list, in order, and its alignment covers the pair with learned correspondences.

**Rows in the wrong script**
- A row counts as in the wrong script exactly when the rule above says so, with its limit. internal/script_rule.stet has the exact wording.
- Such a row is a suspect at any `min_fit` of 0 or more, with all of its pieces odd. That holds because its fit is capped below zero. The fit's value is only tested.
- If the other rows' pieces can give a name a spelling that isn't empty, every prediction for it is made of their pieces alone.
- Sharing characters never puts a row in the wrong script. That takes a character on one of its sides that some row has only on the other side. The ordinary fit may still flag it.
- If up to a quarter of a list's different pairs are swapped or copied, the rule finds all of those and no others, on these conditions (internal/script_laws.stet):
  - Each good row has its column's letters on each side, and none of the other column's. Any other character in it, such as a space, is on both sides.
  - Each wrong row has a letter that a good row has.
  - A letter that's in several rows, not counting copies, is in more good rows than swapped ones.
  - The good rows have no shared characters, or else fewer kinds of them than either column has letters that are in a tenth of those rows.

**Names as they're written**

These points rely on two jobs that are only tested: turning letters into small ones, and reading your list of separators.
- The two points under Learning hold for the pairs in small letters. A pair with white space at the start or end of a side is set aside with a fit below zero. So is one that's found to lack a word, which only happens if its target has fewer words than its source, going by your separators. The rest count as in the wrong script exactly when the rule says so of them alone. Finding the white space, and which rows lack a word, is only tested.
- A candidate's alignment covers the name exactly as you typed it and the spelling exactly as you get it. No spelling is empty, and a piece that's marked as copied is the same on both sides.
- The search uses only learned pieces, and named separators that it marks as copied. That you get those same letters, with just their capitals changed, is only tested.
- No two candidates differ only in case. There are from 1 to `limit` of them, and at most `beam_width` are predictions.
- A name fails with `:unseen` exactly when it has a character that's no separator and that no training name had in any case, and the failure lists just those, as you typed them.
- `:only_in_groups` gives one of the name's characters as you typed it, and its index in the whole name. That it's the one at fault is only tested, and so is that a name which can be spelled isn't refused.
- Each suspect is one of your pairs as you wrote it, with all of its rows and an alignment that covers it. Their fits are below the threshold, and the worst comes first. That no suspect is left out, even a row that has a stray space, lacks a word or is in the wrong script, is only tested.

**House styles**
- A style never changes whether a name is refused, or why, for exact names or names as they're written.
- With any style, a candidate's alignment covers the name and the spelling, no spelling is empty, no two are the same, and there are from 1 to `limit` of them.
- For names as they're written, the list above holds with any style too. Which characters a style changes there is only tested.
- For exact names, each candidate is one of the name's recorded or predicted spellings with the replacements made, and the first stays first. Each listed character is replaced as it's first listed. Nothing else changes in the spelling, its alignment or its `basis`.

## What's only tested
- With a house style: the order of the later candidates, and that only repeats are left out. For names as they're written, also which characters are replaced and in what case, and that the first candidate and each `basis` are kept. These are tried on generated lists and styles, against a plain version of the rules.
- For names as they're written: that a training name gets its recorded spellings first and in order, that known words keep their spellings, the capitals, and that case changes nothing else. Also that a separator is copied only where it isn't taught and never gets a name refused, that it only turns into letters where the rule allows, and that flagged pieces are a last resort. Most of these are tried on generated lists, against plain versions of the rules.
- That a word beside a taught separator is spelled as it is alone, on generated lists whose full names show no change or that have just one. That several rows' changes are followed is tested on examples.
- That a row with a stray space changes nothing for the others, that no word is left out unless a row leaves it out, and that flagged rows' pieces serve only the words that need them, with each word beside a copied separator as it is alone. These are tried on generated lists or names.
- That just the rows that lack a word are found, and that they change nothing for the others. That's tried on generated lists, against a plain version of the rule. The time that it adds was only measured by hand.
- That the learned groups and the predictions are good, and that mistakes get a low fit and don't spoil similar names. The tests use a made-up custom of spelling with planted mistakes, and the demo's names.
- That wrong rows are found in lists that don't meet the conditions above, that the other rows are learned just as they would be alone, and that the ordinary fit doesn't flag good rows for sharing characters. The tests spoil the demo's names in four scripts, two of them with many rare characters.
- That pairs with the same source or target don't bear each other out, and that a kept character is learned as itself and doesn't count against a good pair.
- The order and the shares of the predictions. A wide beam ranks spellings as trying every alignment does.
- That the search's time grows only with the name's length. What's proved is that it keeps at most `beam_width` partial spellings at each position, not counting those that are silent so far.
- That groups keep to `max_group`, that `rounds` is obeyed, and that a repeated pair counts once in learning.
- That `correspondences` and `:unseen` list each item once, the order of `:unseen`, and the row that `EmptySpelling` names.
- The fit and the odd pieces, the chances of a pair's alignments and the n-gram probabilities, which are compared with slow, plain versions.
