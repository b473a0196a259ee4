// What the grouping knows about each language.

// Articles are in lower case. Endings have no accents either, as in "ee" for "-ée".
pub table Language | articles: Str                       | endings: Str {
  dutch            | "de het een"                        | "e en s t te ten de den d er st"
  english          | "a an the"                          | "s es e ed d ing y ies ied er est"
  french           | "le la l les un une des du"         | "e s es x t ee ees er ir re is it ie ies ons ez ent ais ait ions iez aient ai as a ont ant u us ue ues ne nes le les se ses he hes al ale ales aux if ive eur euse eux"
  german           | "der die das den dem des ein eine einen einem einer eines" | "e en em er es n s t st et est te ten test tet"
  italian          | "il lo la l i gli le un uno una"    | "o a e i hi he are ere ire iamo ate ete ite ano ono ato ata ati uto ito ita iti avo ava avi"
  portuguese       | "o a os as um uma uns umas"         | "o a e s os as es ar er ir amos emos imos am em ei ou eu iu ado ada ido ida ava ia ao oes"
  spanish          | "el la los las lo un una unos unas" | "o a e i s os as es ar er ir amos emos imos ais eis is an en aste iste io aron ieron ado ada ido ida aba ia"
  other            | ""                                  | ""
}

pub fn Language.is_article(self, word: Str) -> Bool { @articles.words().has(word) }

// Without a list of endings, any two letters may be one.
pub fn Language.is_ending(self, letters: Str) -> Bool {
  if self is :other { return letters.char_count() <= 2 }
  letters.is_empty() or @endings.words().has(letters)
}
