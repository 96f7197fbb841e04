import system { FakeLog, FakeStdout }

test "the demo shows both views, a refusal, the report and an old link" {
  var stdout = FakeStdout.new()
  code = with Console = edit stdout, Log = FakeLog.new() { main() }
  expect code == 0
  expect stdout.out.utf8_lossy() == """
    English (* needs translating)
      Human resources
        Congés.docx *
      Reports
        Forecast.xlsx
        Summer
          Fisheries.pdf
    Français (* à traduire)
      Rapports
        Été
          Pêches.pdf
        Forecast.xlsx *
      Ressources humaines
        Congés.docx

    Refused: the name “Rapports” is already taken in French
    Refusé : le nom « Rapports » est déjà pris en français
    Needs French: /Reports/Forecast.xlsx
    Needs English: /Ressources humaines/Congés.docx
    /Reports/Summer/Forecast.xlsx is /Rapports/Été/Prévisions.xlsx
    The old link /Rapports/Forecast.xlsx leads to /Rapports/Été/Prévisions.xlsx

    """
}
