# Reviews

## 2027-01-09, at 7f6747b
I called the package from a program of my own, on the demo's list, on small handmade lists, and on
the names of countries and regions in the iso-codes translations (14 languages, most of them both ways).

- **House styles: no bug found.** 6,000 styled requests on real lists matched a plain version of the
  ticket's rules. I also tried Greek and Turkish letters, and spellings that become the same.
- **Full names:** 39,600 two-word names, compared with their words alone and in capitals, and rows
  held out of the real lists. None of the 39,600 was refused.
- **Size:** a list given 50 times over, a name with 2,000 recorded spellings, a row of 300 place
  names, names of up to 72,000 characters, and large beams, groups and rounds. Nothing panicked, and
  the time grew in step with the name. The slowest was a beam of 100,000, at 20 s.

Unless it says otherwise, each case below adds rows to the demo's 154, takes names as written with
the demo's four separators, and gives the first spelling.

### Bugs, worst first

**1. A whole word of the name is lost, with no warning.**
- Input: add Anna Maria/Анн Мария, Marina Popova/Марин Попова, Doha/Доха and Martha/Марта. None of
  them is flagged. Ask for "Ivan Ha Petrov" and "Ivan A Petrov".
- Right: a spelling with three words. Alone, "Ha" gets "Ха" and "A" gets "А". NOTES.md says that a
  word is never spelled as nothing unless it has no other spelling or the rows show that change.
  These rows leave off a last "а", and none of them drops a word.
- Got: "Иван  Петров" for both, with two spaces. "Ha Petrov" gets " Петров".
- It happens on real lists too. Learn from just the 422 English/Korean rows of iso_3166-1, leaving
  out every fifth from the third on. "Italian" gets "이타리", but "Italian Republic" gets " 공화국",
  which is a space and "Republic".

**2. A word of the spelling gets the wrong capitals after a space or a hyphen that the rows taught,
if that isn't also a named separator.**
- Input: learn only from アンナ/Anna, マリア/Maria, マリナ/Marina, リナ/Rina, アリア/Aria, ナナ/Nana and
  マリア・アンナ/Maria Anna. Name the one separator that these names have, "・". Ask for "アンナ・マリ".
- Right: "Anna Mari". README.md says that each word of the spelling follows the word of the name in
  which it starts, and that a name from a script without capitals gets one. It doesn't say that the
  other script's separators have to be named too. Alone, "マリ" gets "Mari".
- Got: "Anna mari".
- Likewise, add Santa Fe/Санта-Фе to the demo's rows, and name only the space. "Santa Marta" and
  "Santa MARTA" both get "Санта-марта", and "SANTA Marta" gets "САНТА-МАРТА". They should get
  "Санта-Марта", "Санта-МАРТА" and "САНТА-Марта".

**3. A word beside a copied separator doesn't end as it does alone, if another word needs a flagged
row.**
- Input: add Raseon/Расон, Hiiumaa/Хийумаа, Kihnu/Кихну and Wang/Wang, of which the last is flagged.
  Ask for "Molise Wang".
- Right: the first word is "Молис", as it is for "Molise" and in "Molise Ivan". README.md says that
  beside a copied separator a word always ends and begins as it would alone, and so does rule 15.
- Got: "Молисе Wанг", with the space marked as copied.

### Known gaps that could hurt, for the owner to decide
- **One word that needs a flagged row lets those rows into the other words.** README.md allows this.
  With 100 English/Chinese place names and a few copied rows, "Prato" alone got "普拉托州", but beside
  such a word it got "P拉托州". Should rule 8 hold for each word?
- **An abbreviation typed in another way gets stray letters.** Add St. Petersburg/Санкт-Петербург.
  "St Anna" gets "Стт-Анна", and "St.Anna" gets "СанкАнна". Rule 14 allows both.
- **Mistakes that are alike spoil other names.** Add Vadima/Людмилы, and "Vadim Petrov" gets
  "Людм Петров". Add Vadimu/Людмиле too, and none of the three is flagged, not even the demo's
  Vadim/Людмила. "Vadimov" then gets "Людмилов".
- **Turkish capitals are wrong, and a style can miss them.** Learn only from Ырмак/Irmak,
  Йылдыз/Yıldız, Ипек/İpek, Кая/Kaya, Дениз/Deniz and Айдын/Aydın. "ИПЕК" gets "IPEK" and "ырмак" gets
  "irmak", both as recorded. With "ı" by "y", "Ырмак" still gets "Irmak". With "I" by "E", "ЙЫЛДЫЗ"
  still gets "YILDIZ", though the ticket says that a listed character is replaced in every spelling.
- **A style loses the count of a spelling that it merges,** which is the open question in NOTES.md.
  Add Pyotr/Пётр twice and Pyotr/Петр once. With "ё" by "е", "Петр" is recorded twice, not three times.

## 2027-01-09, at 39c10d6
A second review of the same code, from a program of my own, looking where the first didn't. Its bugs
and gaps aren't repeated here.

- **Known answers: no bug found.** I learned Serbian Cyrillic and Latin both ways, names with their
  accents taken off, house numbers, and made-up words in Ethiopic, katakana and hangul. I also tried
  `max_group` from 1 to 100 and `rounds` from 1 to 3,000.
- **Wrong-script rows: no bug found.** I swapped or copied a tenth of real lists of 20 to 1,000 rows,
  both ways, exact and as written. Only two copied Chinese rows were missed, in a list of 50.
- **30,000 names of one to four words** on real lists, with mixed, doubled, leading and trailing
  separators. I checked refusals, known words, case, the pieces used, the order of the shares, a
  smaller limit and a beam of 1. All of those held.
- **Untidy rows,** and **full-name rows that only join two recorded words.** The bugs are from these.

Each case takes names as written with the demo's four separators, and gives the first spelling.

### Bugs, worst first

**1. One stray space at the end of a row runs other names' words together, with no warning.**
- Input: the demo's 154 rows, with the source "Yury" changed to "Yury ", as a spreadsheet might have
  it. That row isn't flagged. Ask for "Anna Petrova", "Ivan Petrov" and "PETROV, Ivan".
- Right: "Анна Петрова", "Иван Петров" and "ПЕТРОВ, Иван", as without the stray space, or else a flag
  on the row. No row has two words, so none shows that the space between words is dropped. README.md
  doesn't say that rows have to be trimmed.
- Got: "Аннапетрова", "ИванПетров" and "ПЕТРОВ,Иван". None of the candidates has a space.
- It isn't just that row. I put the space after each of the 152 good rows in turn, and asked for 300
  two-word names. None of those rows was flagged, and 151 of them ran some names together, typically
  a quarter. A space before the source does it too: add " Popova"/Попова, and "Pavel Popov" gets
  "ПавелПопов".
- Correct full names don't cure it. With "Anna " in place of "Anna", and with Ivan Popov/Иван Попов
  and Oleg Orlov/Олег Орлов added, "Anna Petrova" still gets "Аннапетрова".

**2. Correct full-name rows that change no word give other words a wrong ending.** Rule 15 says that
"a row whose words are spelled as they would be alone shows nothing". In both lists below, each full
name is just two recorded words with their recorded spellings, and no row is flagged.
- *An ending is added.* Learn only from Irak/Irakas, Panama/Panama, Dakar/Dakaras, Berlin/Berlynas,
  Amsterdam/Amsterdamas, Rabat/Rabatas, Berlin Dakar/Berlynas Dakaras,
  Amsterdam Irak/Amsterdamas Irakas and Dakar Irak/Dakaras Irakas. Ask for "Dalat Irak" and
  "Malta Irak".
  - Right: "Dalatas Irakas" and "Malta Irakas". Alone, "Dalat" gets "Dalatas" and "Malta" gets
    "Malta". Both names are right without the three full-name rows.
  - Got: "Dalatasas Irakas" and "Maltaas Irakas".
- *An ending is lost.* Learn only from Dublin/Dublinas, Bern/Bernas, Lima/Lima, Kabul/Kabulas,
  Bagdad/Bagdadas, Oman/Omanas, Kabul-Bagdad/Kabulas-Bagdadas, Kabul-Oman/Kabulas-Omanas and
  Dublin-Lima/Dublinas-Lima. Ask for "Belgrad-Lima".
  - Right: "Belgradas-Lima", since "Belgrad" alone gets "Belgradas".
  - Got: "Belgrad-Lima", though no row leaves off that ending.
- It's rarer in a long list, but it happens. With 600 real English/Lithuanian place names from
  iso-codes, and 300 rows that each join two of them, 6 of 300 new names had a changed word. "Bradford"
  got "Bradfordas" alone, and "Bradford" before a hyphen. The other languages that I tried had none.

### Known gaps that could hurt, for the owner to decide
All but the last add one row to the demo's, and it isn't flagged.
- **One letter that only looks right spreads, and can't be seen.** Add Sidorov/Cидоров, with a Latin
  "C". Its fit is 1.35, which README.md calls a good pair's. "Sidorenko" and "Sidorova" then start
  with a Latin "C" too. Should a row be flagged if one word mixes the two columns' letters?
- **One row decides how every space is spelled.** With README.md's own Santa Fe/Санта-Фе,
  "Ivan Petrov" gets "Иван-Петров", "PETROV, Ivan" has a hyphen after its comma, and "A. S. Pushkin"
  gets "А.-С.-Пушкин". Rule 14 asks for three words only where a separator turns into letters.
- **Quotation marks stick to letters.** Add Gostinitsa Moskva/Гостиница «Москва», and "Moskva" gets
  "Москва»".
- **A stray space after a target is kept.** Add Petrova/"Петрова ", and "Petrova Anna" gets two
  spaces between its words.
- **A word that starts with a digit gets a capital inside it.** Add Orlov 2/Орлов 2, and "Ivan 2nd"
  gets "Иван 2Нд". README.md's table allows it.
- **Long rows cost far more than README.md's figures suggest.** 5,000 rows of several place names
  each, 45 characters on average, took 2.2 GB, and 24 s as exact names or 38 s as written.
