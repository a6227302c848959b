// Things that come in both languages. Neither is the original.
import json { Json }

pub type Language = english | french
pub Language is Json

pub type LanguageName = Text where it == "english" or it == "french"

pub fn Language.other(self) -> Language {
  match self {
    :english => :french
    :french => :english
  }
}

pub data Bilingual<T> { english: T, french: T }
pub Bilingual<T: Json> is Json
pub Bilingual is Ordered

pub fn Bilingual.side(self, language: Language) -> read T {
  match language {
    :english => @english
    :french => @french
  }
}

pub fn Bilingual.set(edit self, language: Language, take value: T) {
  match language {
    :english => @english = value
    :french => @french = value
  }
}
