// Reads an alignment that's written as "source=target|source=target", and shows its words.
fn spelled(written: Str) -> Text {
  alignment = written.split('|').map(each => {
    (source, target) = each.cut('=')
    Piece { source, target: target else "" }
  })

  word_spellings(alignment, Separators(" ")).map(word => "{word.0}={word.1}").join(",")
}

test spelled {
  "a=а| =и-|b=|c=ц" => "a=а,bc=ц"
  "a=а|b c=б|d=д"   => "ab=аб,cd=д"
  "de l=л|u=у"      => "de=,lu=лу"
  "d=|e l=л|u=у"    => "de=,lu=лу"
  "i=и|a de=я"      => "ia=ия,de="
  "a =-|b=б"        => "a=,b=б"
}
