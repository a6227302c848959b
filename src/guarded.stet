// A term is guarded in a bill if it's defined, or if the concordance or the bill's list pairs it
// with a defined term. Only a guarded term can have a blocking finding, so only the reviser may
// change its pairings.
import ./bilingual { Language }
import ./statutes { StatuteBook }
import ./terms { Listed, Pairing, Term }

// One of the pairing's terms that's guarded, if either is.
pub fn guarded_term(book: StatuteBook, listed: [Listed], pairing: Pairing) -> Term? {
  if is_guarded(book, listed, :english, pairing.english) { return pairing.english }
  if is_guarded(book, listed, :french, pairing.french) { return pairing.french }
  none
}

// A definition defines both of its terms, so a defined term also has a defined counterpart.
fn is_guarded(book: StatuteBook, listed: [Listed], language: Language, term: Term) -> Bool {
  other = language.other()
  defined_by_bill = Set.of(listed.filter(it => it.is_defined).map(it => it.pairing.side(other)))
  known = book.pairings_of(language, term) + listed.filter(it => it.pairing.side(language) == term)
  known.any(item => {
    counterpart = item.pairing.side(other)
    defined_by_bill.has(counterpart)
      or book.pairings_of(other, counterpart).any(it => it.is_defined)
  })
}
