# translit
A Stet package that learns how names are spelled in another script from pairs that you give it, with no handwritten rules. It proposes ranked spellings for new names, shows how each lines up with the name, and flags training pairs that look like mistakes.

Add it to your program with `stet add PATH/TO/THIS/FOLDER local/translit`.

```stet
import local/translit { Pair }

fn main() {
  model = translit.learn([
    Pair { source: "sasha", target: "саша" },
    Pair { source: "masha", target: "маша" },
    Pair { source: "shura", target: "шура" },
    Pair { source: "sara", target: "сара" },
    Pair { source: "rus", target: "рус" },
    Pair { source: "mara", target: "юлий" },  // A mistake.
  ])

  for suspect in model.suspects() { Console.print("check {suspect.pair.source}") }

  best = model.suggest("rusha")[0]
  Console.print("{best.spelling} {best.alignment}")
}
```
It prints:
```text
check mara
руша [r→р, u→у, sh→ш, a→а]
```
demo/main.stet is a fuller program, which learns from 154 pairs of Russian names. Build it with `stet build demo/main.stet -o tmp/demo`, and try `tmp/demo Gorbachev Zhivago`.

## The calls
| Call | What it does |
|-|-|
| `learn(pairs, options)` | Returns a model that spells sources as targets. For the other direction, swap them. It fails with `EmptySpelling` if a pair has an empty side. The options are `max_group`, the most characters in a group (4), and `rounds`, how many times the pairs are aligned (10). |
| `model.suggest(name, limit, beam_width)` | Returns from 1 to `limit` (5) candidates: the name's recorded spellings, and then predictions. `beam_width` (32) bounds the search, and is also the most predictions that you can get. |
| `model.suspects(min_fit)` | Returns the training pairs whose `fit` is below `min_fit` (0), worst first. Each has its `rows` in your list, its `alignment`, and the `odd_pieces` that count against it. |
| `model.correspondences()` | Returns the pieces that were learned. A piece is a `source` group and its `target` group, which is empty for a silent letter. |

A candidate has a `spelling`, an `alignment` (a list of pieces) and a `basis`. That's `:recorded(times)`, or `:predicted(share)` with its share of the probability of all that the search found. A share ranks spellings, and isn't the chance of being right.

`suggest` fails rather than skip any part of a name:

| Failure | Why |
|-|-|
| `:unseen(characters)` | No training name had these. |
| `:only_in_groups(character, index)` | It was only learned inside groups, as "h" may be in "sh", and none fits here. |
| `:silent` | The only spelling is the empty one. |
| `:empty_name` | The name is empty. |

## Getting good results
- **Put pairs and names in one form first.** Characters are code points, exactly as given, so "S" and "s" are unrelated. The demo uses `unicode.lower` and `unicode.nfc`.
- **Give it enough pairs.** A hundred or two go a long way between alphabets, and a syllabary needs more. With only a few dozen, a good pair may be flagged just because no other resembles it.
- **The default `min_fit` finds gross mistakes,** such as an unrelated name or a row in the wrong script. A good pair's fit is usually 1 to 2, so raise it toward that to find single wrong letters.

A model isn't saved, so keep the pairs and learn again. On one core, 9,000 names took about a second, and 100,000 longer ones half a minute and 400 MB. A suggestion took under a millisecond.

## Rows in the wrong script
In a list between two scripts, a row whose columns are swapped, or that has one column copied into the other, is flagged at the default `min_fit`. The other rows are learned as if it weren't there. It's still a recorded spelling of its own name, but its pieces are only used for a name that the other rows can't spell.

**The rule: a row is flagged if one side has letters of the other column, and none of its own.** A column's letters are the characters that are only in that column, in at least three quarters of the different pairs that have them. Copies, and pairs that run against the rest of the list, are left out of that count. A character that's on both sides of a row doesn't count as that side's own letter. Spaces, hyphens and digits that the columns share are nobody's letters.

**Its limit.** The rule leaves these rows to the ordinary fit, where several alike can bear each other out and go unflagged:
- All of them, if it would flag more than one for every three that were counted. So it finds up to about a quarter of a list, and when half are swapped, it flags neither half.
- All of them, unless each column is mostly made of its own letters. That leaves alone a list between two spellings in one script.
- A row that has none of either column's letters. If no good row has those characters, the pairs can't tell a copied 山田/山田 from a correct 1905/1905.

## How it works
Expectation-maximization aligns all the pairs again and again, until the pieces that they agree on win out. An n-gram model then learns which pieces follow which, so "c" can be spelled one way before "e" and another before "a". A beam search uses that to spell a name. A pair's fit is how much more often the other pairs use its pieces than chance would.

## What's proved
These hold for every call that returns. That no call panics is only tested.
- A candidate's alignment covers the name and the spelling, completely and in order.
- Each of its pieces is a learned correspondence, and each of those is in the alignment of a training pair.
- A training name is never refused, and first gets a spelling that was recorded for it at least as often as any other (proved.stet).
- No two candidates have the same spelling, and there are from 1 to `limit` of them.
- A name fails with `:unseen` exactly when it has a character that no training name had, and the failure lists all such characters and no others.
- `learn` fails exactly when a pair has an empty side.
- `suspects` returns every pair whose fit is below the threshold, and none whose fit isn't. Working out the fit is only tested.

## What's only tested
- That the learned groups and the predictions are good, and that mistakes get a low fit. The tests use a made-up custom of spelling with planted mistakes, and the demo's names.
- That rows in the wrong script are flagged and don't change the spellings that the other rows give, and that good rows aren't flagged for sharing characters. The tests spoil the demo's names in four scripts, two of them with many rare characters.
- The order of the candidates after the first, and of the suspects.
- That the search keeps to its beam, and that a wide beam ranks spellings as trying every alignment does.
- The details of `:only_in_groups` and `:silent`.
- The chances of a pair's alignments and the n-gram probabilities, which are compared with slow, plain versions.
