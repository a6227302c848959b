// A set of pairings that can be looked for all at once.
import ./finder { Finder }
import ./terms { Pairing, Passage }

pub type Glossary { english: Finder, by_english: Map<Text, List<Pairing>> }
  claim every term, _ in @by_english { @english.terms.has(term) }
  claim every term, group in @by_english {
    every pairing in group { pairing.english == term }
  }

pub spec fn Glossary.has(self, pairing: Pairing) -> Bool {
  @by_english.get(pairing.english) is some(group) and group.has(pairing)
}

pub fn Glossary.new(pairings: [Pairing]) -> Glossary {
  claim every pairing: Pairing { result.has(pairing) == pairings.has(pairing) }

  var glossary = Glossary { english: Finder(), by_english: Map() }
  for pairing in pairings { glossary.add(pairing) }
  glossary
}

fn Glossary.add(edit self, pairing: Pairing) {
  claim every other: Pairing { @has(other) == (other == pairing or (old self).has(other)) }

  @english.add(pairing.english)
  @by_english.get_or_insert(pairing.english, []).push(pairing)
}

pub fn Glossary.pairings_in(self, passage: Passage) -> Set<Pairing> {
  claim every pairing: Pairing {
    result.has(pairing) == (@has(pairing) and passage.contains(pairing))
  }

  var found = Set<Pairing>()
  english_terms = @english.terms_in(passage.folded.english)
  for term in english_terms {
    invariant every pairing: Pairing {
      found.has(pairing)
        == (@has(pairing) and passage.contains(pairing) and not _rest.has(pairing.english))
    }

    group = @by_english.get(term) else panic("each of the finder's terms has a pairing")
    found.extend(group.filter(pairing => passage.folded.french.contains(pairing.french)))
  }

  found
}
