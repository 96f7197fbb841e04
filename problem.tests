test "each message is translated, and names what's at fault" (problem: Problem) {
  expect problem.message(:english) != problem.message(:french)
  expect "{problem}" == problem.message(:english)
  culprit = match problem {
    :bad_path(text) | :bad_name(text) | :missing(text) | :not_a_folder(text) => text
    :not_a_file(text) | :clash(_, text) | :spelled_differently(text) | :not_empty(text) => text
    :only_name(text) | :into_itself(text) | :wrong_translation(text) | :removed(text) => text
    :is_root => return
  }

  for language in Language.all { expect problem.message(language).contains(culprit) }
}

test "a refusal can be explained in either language" {
  clash = Problem.clash(:french, "Rapports")
  expect "{clash}" == "the name “Rapports” is already taken in French"
  expect clash.message(:french) == "le nom « Rapports » est déjà pris en français"

  only_name = Problem.only_name("/Rapports")
  expect "{only_name}" == "a translation can't replace or remove the only name of /Rapports"
  expect only_name.message(:french)
    == "une traduction ne peut ni remplacer ni supprimer le seul nom de /Rapports"
}

test "a removal can be explained in either language" {
  expect "{Problem.removed("/Inbox")}" == "what was at /Inbox has been removed"
  expect Problem.removed("/Boîte").message(:french) == "ce qui se trouvait à /Boîte a été supprimé"
}
