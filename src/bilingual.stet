// Things that come in both languages. Neither is the original.
import json { Json }

pub type Language = english | french
pub Language is Json

pub data Bilingual<T> { english: T, french: T }
pub Bilingual<T: Json> is Json
