// The shortcuts to a path: how kept paths are learned and forgotten, and found by their hashes.
import random
import unicode
import ./comparison { Call, Trial }
import ./tests/sample { mixed_drive }

// Returns how many of the folders /TOP/N/Inner are found by their known paths.
fn Volume.count_known(self, top: Str, count: Int) -> Int {
  paths = List.filled_by(count, i => "/{top}/{i}/Inner")
  paths.count(path => @folders.known.find(:french, path) is not none)
}

test "a tree that's renamed over and over is always found, and its paths are learned again" {
  var volume = Volume.new()
  for i in 0..50 { volume.create_folders(:english, "/Top 0/{i}/Inner") }
  volume.rename(:english, "/Top 0", "Top 1")
  expect volume.count_known("Top 1", 50) == 50

  for n in 1..40 {
    volume.rename(:english, "/Top {n}", "Top {n + 1}")
    volume.create_folder(:english, "/Top {n + 1}/{n}/New")
    for i in 0..50 {
      expect volume.lookup(:french, "/Top {n}/{i}/Inner") is none
      expect volume.translate(:french, "/Top {n + 1}/{i}/Inner") == "/Top {n + 1}/{i}/Inner"
    }
  }

  expect volume.count_known("Top 40", 50) < 50
  for i in 0..200 { volume.create_file(:english, "/File {i}") }
  expect volume.count_known("Top 40", 50) == 50
  for n in 1..40 {
    expect volume.folders.known.find(:english, "/Top 40/{n}/New") is not none
  }
}

// Counts the folders whose paths aren't kept, and expects each path that is kept, or is worked out
// from a place, to be the real one.
fn count_unlearned(volume: Volume) -> Int {
  var count = 0, pending: List<(Size, [Text; 2])> = [(root, ["", ""])]
  while pending.pop() is some((folder, paths)) {
    kept = Language.all.map(language => volume.folders.known.path(language, folder))
    if kept[0] is none and paths.all(path => path.size <= known_paths.max_path_size) { count += 1 }
    expect kept == [none, none] or kept == [some(paths[0]), some(paths[1])]
    for offset in volume.folders.offsets(folder, :english) {
      found = volume.record(Place { folder, offset })
      for side, language in Language.all {
        expect volume.path_to(Place { folder, offset }, language)
          == "{paths[side]}/{found.name(language)}"
      }

      :folder(inner) = found.node() else continue
      pending.push(
        (inner, ["{paths[0]}/{found.name(:english)}", "{paths[1]}/{found.name(:french)}"])
      )
    }
  }

  count
}

test "generated calls agree with the plain version while learning paths is put off" (seed: u32) {
  set_time_limit(120s)
  var trial = Trial { rng: random.new(seed) }
  for i in 0..20 {
    trial.compare(Call {
      action: :create_folders,
      language: :english,
      path: "/Top/{i}/In",
      other: "/Haut/{i}/Dans",
    })
  }

  var calls_while_behind = 0
  for round in 0..30 {
    // Each of these runs up a debt, which the calls after it only start to pay off.
    top = trial.plain.path(:english, 1)
    trial.compare(Call { action: :rename, language: :english, path: top, other: "Top {round}" })
    for _ in 0..4 {
      if count_unlearned(trial.volume) > 0 { calls_while_behind += 1 }
      trial.compare(trial.any_call())
    }
  }

  expect calls_while_behind >= 60
  trial.compare_everything()

  // Later changes pay the debt, and then every path is known again.
  for i in 0..100 { trial.volume.create_file(:english, "/Later {i}") }
  expect count_unlearned(trial.volume) == 0
}

test "a folder's number is reused while learning paths is put off" {
  var volume = Volume.new()
  for i in 0..50 { volume.create_folders(:english, "/Top 0/{i}/Inner") }
  volume.create_folders(:english, "/Old/Gone", "/Vieux/Parti")
  for n in 0..10 { volume.rename(:english, "/Top {n}", "Top {n + 1}") }

  // This leaves /Old/Gone waiting to be explored, and then removes it.
  volume.create_folder(:english, "/Old/Gone/Child")
  expect volume.folders.known.find(:english, "/Old/Gone/Child") is none
  number = volume.folder_at(:english, "/Old/Gone")
  volume.remove(:english, "/Old/Gone/Child")
  volume.remove(:english, "/Old/Gone")

  volume.create_folder(:english, "/New", "Neuf")
  expect volume.folder_at(:english, "/New") == number
  for i in 0..200 {
    volume.create_file(:english, "/New/{i}")
    expect volume.lookup(:french, "/Vieux/Parti/{i}") is none
    expect volume.translate(:english, "/New/{i}") == "/Neuf/{i}"
  }

  expect count_unlearned(volume) == 0
}

test "the root's place has a path too" {
  expect mixed_drive().path_to(root_place, each(Language.all)) == "/"
}

test "a path works whether or not it's short enough to be known" {
  name = "n".repeat(known_paths.max_path_size - each(0..8))
  var volume = Volume.new()
  volume.create_folders(:english, "/{name}/a/b/c", "/Haut/à/b/ç")
  expect volume.translate(:english, "/{name}/a/b/c") == "/Haut/à/b/ç"
  expect volume.spell(:french, "/haut/À/b/ç") == "/Haut/à/b/ç"
  volume.rename(:french, "/Haut", "Dessus")
  expect volume.lookup(:french, "/Haut/à/b") is none
  volume.rename(:english, "/{name}", "Top")
  expect volume.lookup(:english, "/{name}/a") is none
  expect volume.translate(:french, "/Dessus/à/b/ç") == "/Top/a/b/c"
}

test "any spelling of a path works, on either side of the longest that's kept" {
  name = "’É".repeat(202) + "n".repeat(each(0..12))
  path = "/Là/{name}/ç/Note"
  var volume = Volume.new()
  volume.create_folders(:french, "/Là/{name}/ç")
  volume.create_file(:french, path)
  for typed in [unicode.nfd(path), unicode.lower(path), path.replace("’", "'")] {
    expect volume.spell(:french, typed) == path
    expect volume.lookup(:french, typed.replace("n/", "m/") + "s") is none
  }
}

test "a loosely typed path finds a file, until a folder along it is renamed" {
  var volume = Volume.new()
  volume.create_folders(:english, "/Rollout/Summer", "/Mise en œuvre/L’été")
  volume.create_file(:english, "/Rollout/Summer/Report", "Rapport\u{a0}: bilan")
  below = "l'e\u{301}te\u{301}/rapport : bilan"
  expect volume.lookup(:french, "/mise en oeuvre/{below}")?.name(:english) == "Report"
  expect volume.lookup(:french, "/mise en oeuvre/l'ete/rapport : bilan") is none
  volume.rename(:french, "/Mise en œuvre", "Déploiement")
  expect volume.lookup(:french, "/mise en oeuvre/{below}") is none
  expect volume.lookup(:french, "/de\u{301}ploiement/{below}")?.name(:english) == "Report"
}

test "a kept path is found whichever way it was written, and whichever way it's typed" {
  spellings: List<Text> = [
    "/Mise en œuvre/L’été/«\u{a0}Procès\u{2011}verbal\u{a0}» nº\u{a0}2/“Vitæ”",
    "/mise en oeuvre/l'été/« procès-verbal » nº 2/\"vitae\"",
    "/MISE EN ŒUVRE/L\u{2bc}E\u{301}TÉ/«\u{202f}PROCE\u{300}S\u{2010}VERBAL » Nº 2/“VITÆ\"",
  ]

  (written, typed) = (each(spellings), each(spellings))
  var volume = Volume.new()
  volume.create_folders(:french, written)
  volume.create_file(:french, "{written}/Été")
  expect volume.folders.find_by_loose_path(:french, typed, "e\u{301}té")
    == :found(volume.place_of(:french, "{written}/Été"))
  expect volume.folders.find_by_loose_path(:french, typed, "Hiver") == :absent
}

test "a path with its accents apart is kept too, for as long as the folder has that path" {
  var volume = mixed_drive()
  (apart, file) = ("/Rapports/E\u{301}te\u{301}", "Pe\u{302}ches.pdf")
  expect volume.folders.find_by_path(:french, apart, file)
    == :found(volume.place_of(:french, "/Rapports/Été/Pêches.pdf"))
  expect volume.translate(:french, "{apart}/Pêches.pdf") fails :spelled_differently(
    "/Rapports/Été/Pêches.pdf"
  )

  volume.move(:french, apart, "/Ébauches")
  expect volume.lookup(:french, "{apart}/{file}") is none
  expect volume.folders.find_by_path(:french, "/E\u{301}bauches/E\u{301}te\u{301}", file)
    is :found(_)

  volume.rename(:french, "/Ébauches/Été", "Hiver")
  volume.move(:french, "/Ébauches/Hiver", "/")
  expect volume.lookup(:french, "/E\u{301}bauches/Hiver/{file}") is none
  expect volume.lookup(:french, "/Hiver/{file}") is not none
}

test "a path typed with ' and oe is kept too, for as long as the folder has that path" {
  var volume = Volume.new()
  volume.create_folders(:french, "/Mise en œuvre/L’été")
  volume.create_file(:french, "/Mise en œuvre/L’été/Note")
  typed = "/Mise en oeuvre/L'été"
  expect volume.folders.find_by_path(:french, typed, "Note") is :found(_)
  expect volume.translate(:french, "{typed}/Note") fails :spelled_differently(_)
  volume.rename(:french, "/Mise en œuvre", "Déploiement")
  expect volume.lookup(:french, "{typed}/Note") is none
  expect volume.folders.find_by_path(:french, "/Déploiement/L'été", "Note") is :found(_)
}

fn typewritten(text: Str) -> Text { text.replace("’", "'").replace("œ", "oe") }

// Timing is left to bench/equal_speed.stet. This checks that no such lookup takes a slower way.
test "however each name was stored, a path that's typed in a usual way is found at once" {
  var stored = ""
  for name in ["Mise en œuvre", "L’été", "Pêches"] {
    stored += "/{each(name, unicode.nfd(name), typewritten(unicode.nfd(name)))}"
  }

  var volume = Volume.new()
  volume.create_folders(:french, stored)
  volume.create_file(:french, "{stored}/Note")
  place = volume.place_of(:french, "{stored}/Note")
  joined = unicode.nfc(stored)
  typings = [stored, typewritten(stored), joined, typewritten(joined), unicode.nfd(stored)]
  for typed in typings {
    for language in Language.all {
      expect volume.folders.find_by_path(language, typed, "Note") == :found(place)
      expect volume.folders.find_by_path(language, typed, "Plan") == :absent
    }

    expect volume.spell(:french, "{typed}/note") == "{stored}/Note"
  }

  volume.rename(:french, "/Mise en œuvre", "Déploiement")
  for typed in typings { expect volume.lookup(:french, "{typed}/Note") is none }
}

test "paths that only share a loose hash lead to their own folders" {
  // There are more of these than a bucket holds.
  names = "aàâeéèêëoô".char_list().flat_map(c => List.filled_by(3, i => "P{c}{"e".repeat(i)}x"))
  var volume = Volume.new()
  for i, name in names[..25] {
    volume.create_folder(:french, "/{name}")
    volume.create_file(:french, "/{name}/Note", "{i}")
  }

  for i, name in names {
    found = volume.lookup(:french, "/{unicode.nfd(unicode.upper(name))}/note")
    expect found?.name(:english) == if i < 25 { some("{i}") } else { none }
  }
}

test "a malformed path is refused, even if it has the loose hash of a folder" {
  path = each("rapports/x", "e/rapports/x", " /rapports/x", "/rapports//x", "\u{200b}/x")
  expect mixed_drive().lookup(:french, path) fails :bad_path(_)
}

test "a name that isn't simple is found, or missed, on a volume with many folders" {
  set_time_limit(120s)
  var volume = Volume.new()
  for i in 0..folders.cached_groups * record.group_size { volume.create_folder(:english, "/{i}") }
  volume.create_file(:french, "/7/L’été\u{a0}: bilan", "Summer")
  for name in [
    "L’été\u{a0}: bilan",
    "l'e\u{301}te\u{301}\u{202f}: BILAN",
    "L’été\u{200b} : bilan",
  ] {
    expect volume.lookup(:french, "/7/{name}")?.name(:english) == "Summer"
    expect volume.lookup(:french, "/7/{name}s") is none
      and volume.lookup(:french, "/8/{name}") is none
  }
}

test "a wrong guess at a path's folder is noticed" {
  // There are enough of these for dozens to share a bucket and a tag with a folder that exists.
  var volume = Volume.new()
  for i in 0..200 {
    volume.create_folder(:english, "/Folder {i}")
    volume.create_file(:english, "/Folder {i}/File")
  }

  for i in 200..3000 {
    expect volume.lookup(:english, "/Folder {i}/File") is none
    expect volume.translate(:english, "/Folder {i}/File") == "/Folder {i}/File"
  }
}
