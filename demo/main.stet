// Sets up a small shared drive, shows it in both languages, finishes translating it, and follows a
// link.
import bilingual { Language, Volume }

fn print_tree(drive: Volume, language: Language, path: Str, indent: Str) {
  for entry in drive.list(language, path) {
    name = entry.name(language)
    Console.print("{indent}{name}{if entry.has_name(language) { "" } else { " *" }}")
    if entry.kind() == :folder {
      // allow(may-not-terminate): Each call goes one folder down, and this drive is three deep.
      print_tree(drive, language, "{path.trim_suffix("/")}/{name}", "{indent}  ")
    }
  }
}

fn main() {
  var drive = Volume.new()
  drive.create_folders(:english, "/Reports/Summer", "/Rapports/Été")
  drive.create_folder(:english, "/Human resources", "Ressources humaines")
  drive.create_file(:english, "/Reports/Summer/Fisheries.pdf", "Pêches.pdf")
  drive.create_file(:english, "/Reports/Forecast.xlsx")
  drive.create_file(:french, "/Ressources humaines/Congés.docx")

  Console.print("English (* needs translating)")
  print_tree(drive, :english, "/", "  ")
  Console.print("Français (* à traduire)")
  print_tree(drive, :french, "/", "  ")
  Console.print("")

  // No English name is "Rapports", but French readers would see this folder under that name too.
  drive.create_folder(:english, "/Rapports") catch problem {
    Console.print("Refused: {problem.message(:english)}")
    Console.print("Refusé : {problem.message(:french)}")
  }

  for path in drive.untranslated(:french) { Console.print("Needs French: {path}") }
  for path in drive.untranslated(:english) { Console.print("Needs English: {path}") }
  drive.set_translation(:english, "/Reports/Forecast.xlsx", "Prévisions.xlsx")
  drive.set_translation(:french, "/Ressources humaines/Congés.docx", "Leave.docx")

  drive.move(:french, "/Rapports/Prévisions.xlsx", "/Rapports/Été")
  path = "/Reports/Summer/Forecast.xlsx"
  Console.print("{path} is {drive.translate(:english, path)}")

  link = "/Rapports/Forecast.xlsx"
  Console.print("The old link {link} leads to {drive.follow(:french, link)}")
}
