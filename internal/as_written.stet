// Names that are taken as written. The model learns from the folded pairs, just as it would from
// any others, and this file goes between those and what the user wrote.

part of translit

type Written {
  separators: Separators,
  // For each folded pair, the ways that it was written, earliest first.
  variants: Map<Pair, List<Variant>>,
}

data Variant { pair: Pair, rows: List<Size> }

fn Written.new(pairs: [Pair], separators: Str) -> Written {
  variants = rows_by_pair(pairs).map((pair, rows) => Variant { pair, rows })
  Written {
    separators: Separators(separators),
    variants: variants.group_by(variant => folded_pair(variant.pair)),
  }
}

// Returns the example of a folded pair once for each way that it was written.
fn Written.examples(self, example: Example) -> List<Example> {
  @variants[example.pair].map(variant => {
    alignment = letter_case.unfolded(example.alignment, variant.pair)
    var odd_pieces = List<Piece>()
    for i, piece in example.alignment {
      if example.odd_pieces.has(piece) { odd_pieces.push(alignment[i]) }
    }

    Example { pair: variant.pair, rows: variant.rows, alignment, fit: example.fit, odd_pieces }
  })
}

fn Model.suggest_as_written(
  self,
  written: Written,
  name: Str,
  limit: Positive,
  beam_width: Positive,
) -> List<Candidate> fails SuggestError {
  unseen = Set.of(
    name.char_list().filter(
      character => not @alphabet.has(folded_char(character))
        and not written.separators.has(character)
    )
  )
  if not unseen.is_empty() { fail :unseen(unseen.keys()) }

  var proposals = written.records(@examples_of(name), name)
  full_name = Name(name, written.separators, @trusted_speller, word => {
    unflagged = @examples_of(word).filter(example => example.fit >= break_even)
    written.records(unflagged, word).map(record => record.draft)
  })

  ways = @ways(full_name, beam_width) catch stuck {
    // A flagged row may be all that can spell its own name.
    index = full_name.text[..stuck.offset].char_count()
    if proposals.is_empty() { fail :only_in_groups(name.char_list()[index], index) }
    List<Way>()
  }

  for Way { draft, weight } in ways {
    proposals.push(Proposal { draft, basis: :predicted(weight) })
  }

  candidates = written.candidates(proposals, name, limit)
  if candidates.is_empty() { fail :silent }
  candidates
}

// Tries the spellers in the same order as `search`, and each on the whole name.
fn Model.ways(self, name: Name, beam_width: Positive) -> List<Way> fails Stuck {
  trusted = name.spellings(@trusted_speller, beam_width) catch _ { List<Way>() }
  if not trusted.is_empty() { return trusted }
  if @placed_speller is some(placed) {
    ways = name.spellings(placed, beam_width) catch _ { List<Way>() }
    if not ways.is_empty() { return ways }
  }

  name.spellings(@speller, beam_width)
}

// A candidate that doesn't have its capitals yet.
data Proposal { draft: Draft, basis: Basis }

// The examples of a name or a word, in any case.
fn Model.examples_of(self, typed: Str) -> [Example] {
  examples = @examples.get(folded(typed)) else return []
  examples
}

// Ranks the recorded spellings of a name or a word, given its examples.
fn Written.records(self, examples: [Example], typed: Str) -> List<Proposal> {
  var exact = List<((Int, Size), Proposal)>(), others = List<Proposal>()
  for example in examples {
    basis = Basis.recorded(example.rows.size)
    matches = @variants[example.pair].filter(variant => variant.pair.source == typed)
    if matches.max_by(variant => (variant.rows.size, -variant.rows[0])) is some(usual) {
      rank = (-matches.sum(variant => variant.rows.size), matches[0].rows[0])
      exact.push((rank, Proposal { draft: verbatim(example.alignment, usual.pair), basis }))
    } else {
      others.push(Proposal { draft: draft_of(example.alignment), basis })
    }
  }

  exact.sorted_by(each => each.0).map(each => each.1) + others
}

fn verbatim(alignment: [Piece], row: Pair) -> Draft {
  targets = letter_case.cut_like(row.target, alignment.map(piece => piece.target))
  List.filled_by(alignment.size, i => Drafted { piece: alignment[i], verbatim: targets[i] })
}

// Finishes the proposals in order, up to the limit. One that only differs in case from an earlier
// one is left out.
fn Written.candidates(self, proposals: [Proposal], name: Str, limit: Positive) -> List<Candidate> {
  var kept = List<Candidate>(), seen = Set<Text>()
  for Proposal { draft, basis } in proposals {
    if kept.size == limit { break }
    alignment = capitals.finished(draft, name, @separators)
    spelling = pieces.spelling_of(alignment)
    key = folded(spelling)
    if seen.has(key) { continue }
    seen.add(key)
    kept.push(Candidate { spelling, alignment, basis })
  }

  kept
}
