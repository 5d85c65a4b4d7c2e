// Names that are taken as written. The model learns from the folded pairs, just as it would from
// any others, and this file goes between those and what the user wrote.

part of translit

type Written {
  pairs: ProofOnly<List<Pair>>,
  separators: Separators,
  // For each folded pair, the ways that it was written, earliest first.
  variants: Map<Pair, List<Variant>>,
}
  claim every pair, variants in @variants {
    every variant in variants { variant.is_of(pair, @pairs) }
  }

data Variant { pair: Pair, rows: List<Size> }

fn Written.new(pairs: [Pair], separators: Str) -> Written {
  claim result.pairs == pairs
  claim every pair in pairs { result.variants.has(folded_pair(pair)) }

  rows_of = rows_by_pair(pairs)
  var variants = Map<Pair, List<Variant>>()
  for pair, rows in rows_of {
    invariant every key, listed in variants {
      every variant in listed { variant.is_of(key, pairs) }
    }

    invariant every given in pairs { _rest.has(given) or variants.has(folded_pair(given)) }

    variants.get_or_insert(folded_pair(pair), []).push(Variant { pair, rows })
  }

  Written { pairs: proof_only(pairs), separators: Separators(separators), variants }
}

// Returns the example of a folded pair once for each way that it was written.
fn Written.examples(self, example: Example) -> List<Example> {
  proved require @can_unfold(example)
  claim every each in result {
    identical(each.fit, example.fit) and each.is_shown_as_in(@pairs)
  }

  var examples = List<Example>()
  for Variant { pair, rows } in @variants[example.pair] {
    alignment = letter_case.unfolded(example.alignment, pair)
    var odd_pieces = List<Piece>()
    for i, piece in example.alignment {
      if example.odd_pieces.has(piece) { odd_pieces.push(alignment[i]) }
    }

    examples.push(Example { pair, rows, alignment, fit: example.fit, odd_pieces })
  }

  examples
}

// Returns a name's recorded spellings and then its predictions, or says why it has none.
fn Model.proposals(self, written: Written, name: Str, beam_width: Positive) -> List<Proposal>
    fails SuggestError {
  proved require @can_use(written)
  claim never fails :empty_name
  claim if succeeds {
    not result.is_empty() and every proposal in result { proposal.is_for(name) }
  }

  claim if succeeds {
    result.count(each => each.basis is :predicted(_)) <= beam_width
  }

  claim if @usual_pair(folded(name)) is not none {
    if succeeds { result[0].basis is :recorded(_) } else { fails :unseen(_) }
  }

  claim (fails :unseen(_)) == any character in name.char_list() { not @accepts(written, character) }
  claim if fails :unseen(reported) {
    every character: Char {
      reported.has(character)
        == (name.char_list().has(character) and not @accepts(written, character))
    }
  }

  claim if fails :only_in_groups(character, index) { name.char_list().get(index) == character }

  unseen = Set.of(name.char_list().filter(character => not @accepts(written, character)))
  if not unseen.is_empty() { fail :unseen(unseen.keys()) }

  text = folded(name)
  recorded = written.records(@examples_of(written, text), typed: name)
  known = @known_words(written, name, text)
  full_name = Name(text, known, written.separators, @spellers, @lettered, @changes)
  ways = @ways(full_name, beam_width) catch stuck {
    // A flagged row may be all that can spell its own name.
    index = text[..stuck.offset].char_count()
    if recorded.is_empty() { fail :only_in_groups(name.char_list()[index], index) }
    List<Way>()
  }

  predicted = ways.map(way => Proposal { draft: way.draft, basis: :predicted(way.weight) })
  prove every proposal in recorded { proposal.is_for(name) }
  prove every proposal in predicted { proposal.is_for(name) }
  prove recorded.count(each => each.basis is :predicted(_)) == 0
  proposals = recorded + predicted
  if proposals.is_empty() { fail :silent }
  proposals
}

fn Model.accepts(self, written: Written, character: Char) -> Bool {
  @alphabet.has(folded_char(character)) or written.separators.has(character)
}

// Finds the known words in `text`, which is the name folded.
fn Model.known_words(self, written: Written, name: Str, text: Str) -> List<KnownWord> {
  proved require @can_use(written)
  claim full_names.are_known_words(result, text, @spellers.up_to(:unflagged))

  var known = List<KnownWord>(), rest = name, done = 0
  spans = written.separators.words(text)
  for at, span in spans {
    invariant known.is_empty() or (at > 0 and known[known.size - 1].span.end <= spans[at - 1].end)

    rest = rest[rest.first_chars(text[done..span.start].char_count()).size..]
    done = span.start

    // A name that's just one word gets other spellings after its recorded ones.
    word = text[span.start..span.end]
    if word.size == text.size { break }
    spellings = @known_spellings(written, word, typed: rest.first_chars(word.char_count()))
    if not spellings.is_empty() { known.push(KnownWord { span, spellings }) }
  }

  known
}

// Returns the spellings of a word's unflagged rows, ranked.
fn Model.known_spellings(self, written: Written, word: Str, typed: Str) -> List<Draft> {
  proved require @can_use(written)
  claim every draft in result {
    sources(capitals.pieces_of(draft)) == word.bytes and every each in draft {
      each.is_valid() and @spellers.up_to(:unflagged).pieces.has(each.piece)
    }
  }

  unflagged = @examples_of(written, word).filter(example => example.fit >= break_even)
  prove every example in unflagged {
    every piece in example.alignment { is_trusted(piece, @examples) }
  }

  written.records(unflagged, typed).map(record => record.draft)
}

fn Model.ways(self, name: Name, beam_width: Positive) -> List<Way> fails Stuck {
  proved require identical(name.spellers, @spellers)
  claim if fails Stuck { offset } { name.has_character_at(offset) }
  claim if succeeds { result.size <= beam_width }

  // Each piece is a learned one or a copied separator.
  claim if succeeds {
    every way in result {
      name.spells(way.draft, name.text.bytes)
        and full_names.has_sound(way.draft)
        and every each in way.draft {
          @spellers.of_all().pieces.has(each.piece) or name.separators.is_copy(each.piece)
        }
    }
  }

  name.spellings(beam_width)
}

// A candidate that doesn't have its capitals yet.
data Proposal { draft: Draft, basis: Basis }

fn Model.examples_of(self, written: Written, text: Str) -> [Example] {
  proved require @can_use(written)
  claim result.is_empty() == (@usual_pair(text) is none)
  claim every example in result {
    example.pair.source == text and written.can_unfold(example) and @has_example(example)
  }

  examples = @examples.get(text) else return []
  examples
}

// Ranks the recorded spellings of a name or a word, given its examples. Those that a row has for
// just what was typed come first, and are ranked by those rows alone.
fn Written.records(self, examples: [Example], typed: Str) -> List<Proposal> {
  proved require every example in examples { @can_unfold(example) }
  claim result.size == examples.size
  claim every record in result {
    any example in examples { record.is_record_of(example) }
  }

  var records = List<(Rank, Proposal)>()
  for at, example in examples {
    invariant records.size == at
      and every i, record in records { record.1.is_record_of(examples[i]) }

    basis = Basis.recorded(example.rows.size)
    exact = @variants[example.pair].filter(variant => variant.pair.source == typed)
    if exact.min_by(variant => rank_of(variant.rows)) is some(usual) {
      rank = rank_of(exact.flat_map(variant => variant.rows))
      records.push(
        (rank, Proposal { draft: verbatim_draft(example.alignment, usual.pair.target), basis })
      )
    } else {
      records.push((rank_of([]), Proposal { draft: draft_of(example.alignment), basis }))
    }
  }

  records.sorted_by(record => record.0).map(record => record.1)
}

// Sorts the commonest first, and in a tie the earliest.
type Rank = (Int, Int)

fn rank_of(rows: [Size]) -> Rank { (-rows.size, rows.min() else 0) }

// Finishes the proposals in order and in the house style, up to the limit. One that then only
// differs in case from an earlier one is left out.
fn Written.candidates(
  self,
  proposals: [Proposal],
  name: Str,
  limit: Positive,
  house: HouseStyle,
) -> List<Candidate> {
  proved require not proposals.is_empty()
  proved require every proposal in proposals { proposal.is_for(name) }
  claim 1 <= result.size <= limit and differ_beyond_case(result) and are_distinct(result)
  claim every candidate in result { candidate.is_written_for(name) }
  claim identical(result[0].basis, proposals[0].basis)
  claim result.count(each => each.basis is :predicted(_))
    <= proposals.count(each => each.basis is :predicted(_))

  var kept = List<Candidate>(), seen = Set<Text>()
  for at, Proposal { draft, basis } in proposals {
    invariant kept.size <= limit and seen.size == kept.size
    invariant every i, candidate in kept { folded(candidate.spelling) == seen.keys()[i] }
    invariant every candidate in kept { candidate.is_written_for(name) }
    invariant if at == 0 {
      kept.is_empty()
    } else {
      kept.size > 0 and identical(kept[0].basis, proposals[0].basis)
    }

    invariant kept.count(each => each.basis is :predicted(_))
      <= proposals[..at].count(each => each.basis is :predicted(_))

    if kept.size == limit { break }
    var alignment = capitals.finished(draft, name, @separators)
    if not house.is_empty() {
      alignment = capitals.restyled(alignment, draft, house, @separators)
    }

    spelling = pieces.spelling_of(alignment)
    key = folded(spelling)
    if seen.has(key) { continue }
    seen.add(key)
    kept.push(Candidate { spelling, alignment, basis })
  }

  kept
}
