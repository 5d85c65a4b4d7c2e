// Small lists that several tests learn from, written as `notation.pairs_of` reads them.

// "ь" is always silent.
pub const soft_signs = "ольга=olga,игорь=igor,лора=lora,лань=lan,гать=gat,гладь=glad,тина=tina"

// The separator "・" is spelled with a space.
pub const katakana =
  "アンナ=Anna,マリア=Maria,マリナ=Marina,リナ=Rina,アリア=Aria,ナナ=Nana,マリア・アンナ=Maria Anna"

// Each target has a hyphen inside its one word.
pub const korean = "민준=Min-jun,서준=Seo-jun,민서=Min-seo,지민=Ji-min,서지=Seo-ji,지서=Ji-seo"

// "e" is "э" only at the start of a name, and "y" is "ий" or "й" only at its end.
pub const edge_letters = """
  emma=эмма,erna=эрна,ena=эна,vera=вера,rema=рема,neva=нева,mera=мера,roman=роман,anna=анна
  mary=марий,vany=ваний,myra=мыра,marey=марей,nora=нора,omar=омар
  """

// These leave out "de", but aren't flagged, since their first words aren't spelled as they are
// alone.
pub const without_de =
  "Maria de Molina=Марья Молина,Ivan de Soto=Иоан Сото,Pedro de Luna=Петро Луна"
