// The reasons that a call is refused, with a message for each in both languages.
import ./language { Language }

// Each case holds the path or the name that's at fault.
pub type Problem =
  | bad_path(Text)
  | bad_name(Text)
  | missing(Text)
  | not_a_folder(Text)
  | not_a_file(Text)
  | clash(Language, Text)  // The view that would have the clash, and the name that's there already.
  | spelled_differently(Text)  // The path as the volume spells it.
  | not_empty(Text)
  | is_root
  | only_name(Text)
  | into_itself(Text)
  | wrong_translation(Text)
  | removed(Text)  // The last thing that had this path has been removed.

Problem is Shown {
  fn text(self) -> Text { @message(:english) }
}

pub fn Problem.message(self, language: Language) -> Text {
  (english, french) = match self {
    :bad_path(path) => (
      "“{path}” isn't a path such as /Folder/File",
      "« {path} » n’est pas un chemin de la forme /Dossier/Fichier",
    )
    :bad_name(name) => ("“{name}” can't be used as a name", "« {name} » ne peut pas servir de nom")
    :missing(path) => ("{path} doesn't exist", "{path} n’existe pas")
    :not_a_folder(path) => ("{path} isn't a folder", "{path} n’est pas un dossier")
    :not_a_file(path) => ("{path} isn't a file", "{path} n’est pas un fichier")
    :clash(:english, name) => (
      "the name “{name}” is already taken in English",
      "le nom « {name} » est déjà pris en anglais",
    )
    :clash(:french, name) => (
      "the name “{name}” is already taken in French",
      "le nom « {name} » est déjà pris en français",
    )
    :spelled_differently(path) => ("that path is spelled {path}", "ce chemin s’écrit {path}")
    :not_empty(path) => ("{path} isn't empty", "{path} n’est pas vide")
    :is_root => ("the root can't be changed", "la racine ne peut pas être modifiée")
    :only_name(path) => (
      "a translation can't replace or remove the only name of {path}",
      "une traduction ne peut ni remplacer ni supprimer le seul nom de {path}",
    )
    :into_itself(path) =>
      ("{path} can't be moved into itself", "{path} ne peut pas être déplacé dans lui-même")
    :wrong_translation(path) =>
      ("{path} isn't a translation of that path", "{path} n’est pas une traduction de ce chemin")
    :removed(path) =>
      ("what was at {path} has been removed", "ce qui se trouvait à {path} a été supprimé")
  }

  if language == :english { english } else { french }
}
