// What a bill is made of.
import unicode
import ./bilingual { Bilingual }

pub type Title = Text
  where it.size <= 1_000 and not unicode.trim(it).is_empty(), "must have 1 to 1,000 bytes"

// The ids of the members who work on a bill.
pub data Team { drafters: Bilingual<Text>, reviser: Text }

// Nobody drafts both versions, or revises their own.
pub fn Team.is_three_people(self) -> Bool {
  @drafters.english != @drafters.french
    and @reviser != @drafters.english
    and @reviser != @drafters.french
}

pub fn Team.has_drafter(self, member: Str) -> Bool {
  member == @drafters.english or member == @drafters.french
}

// `revision` goes up with each change to what would be published.
pub data Bill { title: Bilingual<Title>, team: Team, revision: Int = 1 }
