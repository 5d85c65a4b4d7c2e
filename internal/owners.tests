import ../tests/notation { aligned }

// Shows each word of an alignment with what it's spelled as.
fn spelled(written: Str) -> Text {
  word_spellings(aligned(written), Separators(" ")).map(word => "{word.0}={word.1}").join(",")
}

test spelled {
  "a=а| =и-|b=|c=ц" => "a=а,bc=ц"
  "a=а|b c=б|d=д"   => "ab=аб,cd=д"
  "de l=л|u=у"      => "de=,lu=лу"
  "d=|e l=л|u=у"    => "de=,lu=лу"
  "i=и|a de=я"      => "ia=ия,de="
  "a =-|b=б"        => "a=,b=б"
}
