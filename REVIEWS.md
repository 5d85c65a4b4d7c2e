# Reviews

## 2027-01-09, at 7f6747b
I called the package from a program of my own, on the demo's list, on small handmade lists, and on
the names of countries and regions in the iso-codes translations (14 languages, most of them both ways).

- **House styles: no bug found.** 6,000 styled requests on real lists matched a plain version of the
  ticket's rules. I also tried Greek and Turkish letters, and spellings that become the same.
- **Full names:** 39,600 two-word names, compared with their words alone and in capitals, and rows
  held out of the real lists. None of the 39,600 was refused.
- **Size:** a list given 50 times over, a name with 2,000 recorded spellings, a row of 300 place
  names, names of up to 72,000 characters, and large beams, groups and rounds. Nothing panicked, and
  the time grew in step with the name. The slowest was a beam of 100,000, at 20 s.

Unless it says otherwise, each case below adds rows to the demo's 154, takes names as written with
the demo's four separators, and gives the first spelling.

### Bugs, worst first

**1. A whole word of the name is lost, with no warning.**
- Input: add Anna Maria/Анн Мария, Marina Popova/Марин Попова, Doha/Доха and Martha/Марта. None of
  them is flagged. Ask for "Ivan Ha Petrov" and "Ivan A Petrov".
- Right: a spelling with three words. Alone, "Ha" gets "Ха" and "A" gets "А". NOTES.md says that a
  word is never spelled as nothing unless it has no other spelling or the rows show that change.
  These rows leave off a last "а", and none of them drops a word.
- Got: "Иван  Петров" for both, with two spaces. "Ha Petrov" gets " Петров".
- It happens on real lists too. Learn from just the 422 English/Korean rows of iso_3166-1, leaving
  out every fifth from the third on. "Italian" gets "이타리", but "Italian Republic" gets " 공화국",
  which is a space and "Republic".

**2. A word of the spelling gets the wrong capitals after a space or a hyphen that the rows taught,
if that isn't also a named separator.**
- Input: learn only from アンナ/Anna, マリア/Maria, マリナ/Marina, リナ/Rina, アリア/Aria, ナナ/Nana and
  マリア・アンナ/Maria Anna. Name the one separator that these names have, "・". Ask for "アンナ・マリ".
- Right: "Anna Mari". README.md says that each word of the spelling follows the word of the name in
  which it starts, and that a name from a script without capitals gets one. It doesn't say that the
  other script's separators have to be named too. Alone, "マリ" gets "Mari".
- Got: "Anna mari".
- Likewise, add Santa Fe/Санта-Фе to the demo's rows, and name only the space. "Santa Marta" and
  "Santa MARTA" both get "Санта-марта", and "SANTA Marta" gets "САНТА-МАРТА". They should get
  "Санта-Марта", "Санта-МАРТА" and "САНТА-Марта".

**3. A word beside a copied separator doesn't end as it does alone, if another word needs a flagged
row.**
- Input: add Raseon/Расон, Hiiumaa/Хийумаа, Kihnu/Кихну and Wang/Wang, of which the last is flagged.
  Ask for "Molise Wang".
- Right: the first word is "Молис", as it is for "Molise" and in "Molise Ivan". README.md says that
  beside a copied separator a word always ends and begins as it would alone, and so does rule 15.
- Got: "Молисе Wанг", with the space marked as copied.

### Known gaps that could hurt, for the owner to decide
- **One word that needs a flagged row lets those rows into the other words.** README.md allows this.
  With 100 English/Chinese place names and a few copied rows, "Prato" alone got "普拉托州", but beside
  such a word it got "P拉托州". Should rule 8 hold for each word?
- **An abbreviation typed in another way gets stray letters.** Add St. Petersburg/Санкт-Петербург.
  "St Anna" gets "Стт-Анна", and "St.Anna" gets "СанкАнна". Rule 14 allows both.
- **Mistakes that are alike spoil other names.** Add Vadima/Людмилы, and "Vadim Petrov" gets
  "Людм Петров". Add Vadimu/Людмиле too, and none of the three is flagged, not even the demo's
  Vadim/Людмила. "Vadimov" then gets "Людмилов".
- **Turkish capitals are wrong, and a style can miss them.** Learn only from Ырмак/Irmak,
  Йылдыз/Yıldız, Ипек/İpek, Кая/Kaya, Дениз/Deniz and Айдын/Aydın. "ИПЕК" gets "IPEK" and "ырмак" gets
  "irmak", both as recorded. With "ı" by "y", "Ырмак" still gets "Irmak". With "I" by "E", "ЙЫЛДЫЗ"
  still gets "YILDIZ", though the ticket says that a listed character is replaced in every spelling.
- **A style loses the count of a spelling that it merges,** which is the open question in NOTES.md.
  Add Pyotr/Пётр twice and Pyotr/Петр once. With "ё" by "е", "Петр" is recorded twice, not three times.
