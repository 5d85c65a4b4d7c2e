// The candidates for a name that's taken exactly as it's given. as_written.stet has the other way.

part of translit

fn Model.unseen_in(self, name: Str) -> List<Char> {
  Set.of(name.char_list().filter(character => not @alphabet.has(character))).keys()
}

fn Model.recorded(self, name: Str) -> List<Candidate> {
  claim every candidate in result {
    @explains(candidate, name) and not candidate.spelling.is_empty()
  }

  claim result.size == @recorded_pairs(name).size and are_distinct(result)
  claim every i, candidate in result { candidate.is_record_of(@recorded_pairs(name)[i], @pairs) }

  examples = @examples.get(name) else return []
  examples.map(example => Candidate {
    spelling: example.pair.target,
    alignment: example.alignment,
    basis: :recorded(example.rows.size),
  })
}

fn Model.predicted(self, name: Str, beam_width: Positive) -> List<Candidate> fails SuggestError {
  claim if @spellers.of_all().can_spell(name.bytes, whole_name) {
    succeeds
  } else {
    fails :only_in_groups(_, _)
  }

  claim if succeeds {
    result.size <= beam_width and result.all(each => each.basis is :predicted(_))
  }

  claim if succeeds {
    every candidate in result {
      @explains(candidate, name) and not candidate.spelling.is_empty()
    }
  }

  claim if succeeds and @spellers.of_all().can_sound(name.bytes, whole_name) {
    not result.is_empty()
  }

  claim if fails :only_in_groups(character, index) {
    name.char_list().get(index) == character and @is_stuck_at(name, index)
  }

  claim if succeeds and @spellers.up_to(:doubtful).can_sound(name.bytes, whole_name) {
    every candidate in result { @are_in_right_script(candidate.alignment) }
  }

  claim if succeeds and @spellers.up_to(:unflagged).can_sound(name.bytes, whole_name) {
    every candidate in result { @are_trusted(candidate.alignment) }
  }

  found = @spellers.search(name, beam_width) catch stuck {
    index = name[..stuck.offset].char_count()
    fail :only_in_groups(name.char_list()[index], index)
  }

  found.map(each => Candidate {
    spelling: pieces.spelling_of(each.alignment),
    alignment: each.alignment,
    basis: :predicted(each.share),
  })
}

// Follows the recorded candidates with each prediction that has a new spelling, up to the limit.
fn topped_up(recorded: [Candidate], predicted: [Candidate], limit: Positive) -> List<Candidate> {
  proved require are_distinct(recorded)
  claim min(recorded.size, limit) <= result.size <= min(recorded.size + predicted.size, limit)
  claim are_distinct(result) and (predicted.is_empty() or not result.is_empty())
  claim if recorded.is_empty() and not predicted.is_empty() { identical(result[0], predicted[0]) }
  claim every i, candidate in result {
    if i < recorded.size {
      identical(candidate, recorded[i])
    } else {
      any given in predicted { identical(given, candidate) }
    }
  }

  var kept = copy recorded.first_items(limit)
  var spellings = Set.of(kept.map(candidate => candidate.spelling))
  for candidate in predicted {
    invariant every spelling: Text {
      spellings.has(spelling) == any each in kept { each.spelling == spelling }
    }

    if kept.size == limit { break }
    if spellings.has(candidate.spelling) { continue }
    spellings.add(candidate.spelling)
    kept.push(candidate)
  }

  kept
}

// Makes the replacements before the limit is applied, since they may make two spellings the same.
fn in_house_style(
  candidates: [Candidate],
  style: [Replacement],
  limit: Positive,
) -> List<Candidate> {
  claim result.size <= min(candidates.size, limit) and are_distinct(result)
  claim candidates.is_empty() or (result.size > 0 and result[0].is_restyled(candidates[0], style))
  claim every candidate in result {
    any plain in candidates { candidate.is_restyled(plain, style) }
  }

  house = HouseStyle(style)
  topped_up([], candidates.map(candidate => candidate.restyled(house)), limit)
}

fn Candidate.restyled(self, house: HouseStyle) -> Candidate {
  alignment = house.restyled(@alignment)
  Candidate { spelling: pieces.spelling_of(alignment), alignment, basis: @basis }
}
