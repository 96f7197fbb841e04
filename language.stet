// The volume's two languages.

pub type Language = english | french

pub fn Language.other(self) -> Language {
  claim result != self

  match self {
    :english => :french
    :french => :english
  }
}
