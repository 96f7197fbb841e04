test "each message is translated, and names what's at fault" (problem: Problem) {
  expect problem.message(:english) != problem.message(:french)
  expect "{problem}" == problem.message(:english)
  culprit = match problem {
    :bad_path(text) | :bad_name(text) | :missing(text) | :not_a_folder(text) => text
    :not_a_file(text) | :clash(_, text) | :spelled_differently(text) | :not_empty(text) => text
    :only_name(text) | :into_itself(text) | :wrong_translation(text) | :removed(text) => text
    :is_root => return
  }

  for language in Language.all { expect problem.message(language).contains(culprit) }
}
