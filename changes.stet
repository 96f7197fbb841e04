// Creates, moves or renames an entry once its paths are resolved, and notes that in the history.
part of bilingual

// Adds a folder for each name, each inside the one before. Only the first can clash.
fn Volume.add_folders(
  edit self,
  parent: Size,
  language: Language,
  names: [Name],
  translations: [Name]?,
) fails Problem {
  proved require not @is_valid() or @tree().filing_of(parent) is not none
  claim if fails { identical(self, old self) }
  claim @comes_after(old self)
  claim if (old self).is_valid() { @tree().only_adds_folders_to((old self).tree()) }
  claim if (old self).is_valid() { @history.is_part_of(@tree(), old @history.now + 1) }

  var folder = @add_folder(parent, language, names[0], translations?.get(0))
  for i in 1..names.size {
    invariant if (old self).is_valid() {
      @is_valid()
        and @tree().filing_of(folder) is not none
        and @tree().is_empty(folder)
        and @tree().only_adds_folders_to((old self).tree())
    }

    folder = @add_folder(folder, language, names[i], translations?.get(i)) catch _ {
      prove not (old self).is_valid()  // So the panic is never reached.
      panic("nothing clashes in a folder that was just made")
    }
  }
}

// Returns the new folder's number.
fn Volume.add_folder(edit self, parent: Size, language: Language, name: Name, other: Name?) -> Size
    fails Problem {
  spec before = (old self).tree()
  spec node = Node.folder((old @folders).next_number())
  spec added = Filing {
    folder: parent,
    item: (old self).next_item(node, language, name.text, text_of(other)),
  }

  proved require not @is_valid() or @tree().filing_of(parent) is not none
  claim if fails { identical(self, old self) } else { @history.adds(old @history, @tree()) }
  claim if (old self).is_valid() {
    if before.is_taken(added, none) {
      fails :clash(_, _)
    } else {
      succeeds
        and @is_valid()
        and @tree().differs_by(before, none, added)
        and @tree().filing_of(result) is not none
        and @tree().is_empty(result)
    }
  }

  number = @folders.next_number()
  @add_entry(parent, :folder(number), language, name, other)
  prove if (old self).is_valid() {
    @tree().is_valid() and @tree().has(added) and @tree().is_well_filed(added)
  }

  number
}

fn Volume.add_entry(
  edit self,
  folder: Size,
  node: Node,
  language: Language,
  name: Name,
  other: Name?,
) fails Problem {
  spec before = (old self).tree()
  spec added = Filing {
    folder,
    item: (old self).next_item(node, language, name.text, text_of(other)),
  }

  proved require node == :unwritten_file or node == :folder(@folders.next_number())
  proved require not @is_valid() or @tree().filing_of(folder) is not none
  claim if fails { identical(self, old self) } else { @history.adds(old @history, @tree()) }
  claim if (old self).is_valid() {
    if before.is_taken(added, none) {
      fails :clash(_, _)
    } else {
      succeeds and @is_valid() and @tree().differs_by(before, none, added)
    }
  }

  fields = Fields.new(@history.next_serial(), node, language, name.text, text_of(other))
  prove fields.item() == added.item and is_named(added.item)
  @folders.add(folder, fields) catch clash { fail problem_of(clash) }
  @history.note_creation(proof_only(added), proof_only(@folders.tree()))
}

fn Volume.move_entry(edit self, place: Place, target: Size) fails Problem {
  spec before = (old self).tree()
  spec subject = (old @folders).filing(place)
  spec moved = Filing { folder: target, item: subject.item }

  proved require target != place.folder
  proved require not @is_valid()
    or (@folders.has_at(place) and before.has(subject) and before.allows(subject, moved))
  claim if fails { identical(self, old self) } else { @history.adds(old @history, @tree()) }
  claim if (old self).is_valid() {
    if before.is_taken(moved, none) {
      fails :clash(_, _)
    } else {
      succeeds and @tree().differs_by(before, subject, moved)
    }
  }

  entry = @record(place).owned()
  fields = entry.fields()
  @folders.move(place, target) catch clash { fail problem_of(clash) }
  prove if (old self).is_valid() { @is_valid() and fields.item() == subject.item }
  @history.note_change(place.folder, fields, target, fields, proof_only(@folders.tree()))
}

fn Volume.set_name(edit self, place: Place, language: Language, name: Name?) fails Problem {
  spec before = (old self).tree()
  spec subject = (old @folders).filing(place)
  spec renamed = Filing { ..subject, item: subject.item.renamed(language, text_of(name)) }

  proved require not @is_valid() or (@folders.has_at(place) and subject != root_filing())
  proved require not @is_valid()
    or name is not none
    or not subject.item.own_name(language.other()).is_empty()
  claim if fails { identical(self, old self) } else { @history.adds(old @history, @tree()) }
  claim if (old self).is_valid() {
    if before.is_taken(renamed, subject) {
      fails :clash(_, _)
    } else {
      succeeds and @tree().differs_by(before, subject, renamed)
    }
  }

  entry = @record(place).owned()
  current = entry.fields()
  fields = Fields.new(
    current.serial,
    current.node,
    language,
    text_of(name),
    current.names[Int(language.other())],
  )
  proof if @is_valid() {
    prove before.is_valid() and before.has(subject) and fields.item() == renamed.item
    tree.renaming_is_allowed(before, subject, language, text_of(name))
  }

  @folders.replace(place, fields) catch clash { fail problem_of(clash) }
  prove if (old self).is_valid() { @is_valid() and current.item() == subject.item }
  @history.note_change(place.folder, current, place.folder, fields, proof_only(@folders.tree()))
}

// A record holds a missing translation as an empty name.
fn text_of(name: Name?) -> Str { name?.text else "" }

fn problem_of(clash: Clash) -> Problem { :clash(clash.language, clash.name) }
