import ../tests/notation { pairs_of, swapped }

const russian = "ivan=иван,petr=петр,lev=лев,maxim=максим,boris=борис,olga=ольга,vera=вера,"
  + "nina=нина,denis=денис,artur=артур,oksana=оксана,roman=роман,gleb=глеб,timur=тимур"

const chinese = "山口=yamaguchi,田中=tanaka,木村=kimura,佐藤=sato,高橋=takahashi,渡辺=watanabe,"
  + "小林=kobayashi,森=mori,清水=shimizu,石川=ishikawa"

// Expects that just the `wrong` rows are misplaced, in either direction.
fn expect_misplaced(good: Str, wrong: [Pair]) {
  pairs = pairs_of(good) + wrong
  expect misplaced(pairs).keys() == wrong
  expect misplaced(pairs.map(swapped)).keys() == wrong.map(swapped)
}

test "a wrong row is found despite a rare letter, a long number or a small change" {
  expect_misplaced(
    russian,
    pairs_of(
      each("ёрик=yoriq", "jim=jim", "li 1990-12-31=li 1990-12-31", "martin=marten", "иван=иван")
    ),
  )
}

test "wrong rows don't outvote a rare character's one good pair" {
  expect_misplaced(
    chinese,
    pairs_of(each("森本=森本,森下=森下,大森=大森", "morimoto=森本,morishita=森下,omori=大森")),
  )
}

test "a copy can't pass by having a character that's usually in the other column" {
  apostrophes = "львів=l'viv,луцьк=luts'k,ковель=kovel',умань=uman',ірпінь=irpin',київ=kyiv"
  expect_misplaced(apostrophes, pairs_of("кам'янка=кам'янка"))
}

test "a good pair may share any characters, even most or all of its own" {
  shared = each(
    "lev xiii=лев xiii",
    "microsoft word=microsoft ворд",
    "li 1990-12-31=ли 1990-12-31",
    "1905=1905,1917=1917,19-1=19-1",
    "san remo=сан-ремо,le man=ле-ман,anna-vera=анна-вера,ivan petrov=иван петров",
  )

  expect_misplaced("{russian},{shared}", [])
}

test "in one script, a name may keep a letter that's usually only on one side" {
  good = "ivan=iwan,lev=lew,vera=wera,pavel=pawel,orlov=orlow,popov=popow,volkov=wolkow,"
    + "petrov=petrow,viktor=wiktor,wanda=wanda"
  expect_misplaced(good, [])
}

test "up to a quarter of the rows are found, and with more, none" {
  pairs = pairs_of(russian)[..12]
  count = each(0..=6)
  wrong = pairs[..count].map(swapped)
  expect misplaced(wrong + pairs[count..]).keys() == if count <= 3 { wrong } else { [] }
}

test "a list with nothing to vote on has no misplaced pairs" {
  expect misplaced([]).is_empty()
  expect misplaced(pairs_of(each("a=a,b=b", "ab=аб,аб=ab"))).is_empty()
}
