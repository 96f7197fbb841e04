import ./spelling

const folder_3 = Node { kind: :folder, number: 3 }

test "the format, worked by hand" {
  bytes = pack(folder_3, :french, Label { key: "ou", name: "OU" }, Label { key: "o", name: "Or" })
  expect bytes[..8] == [7, 0, 0, 0, 0, 0, 0, 0]
  expect bytes[8..16] == [17, 0, 19, 0, 21, 0, 23, 0]
  expect bytes[16..] == "oOrouOU".bytes
}

type Field = List<u8> where 1 <= it.size <= 300

test "a record gives back what was packed" (node: Node, language: Language, fields: [Field; 4]) {
  label = Label { key: fields[0], name: fields[1] }
  other = Label { key: fields[2], name: fields[3] }
  bytes = pack(node, language, label, other)
  followed = concat([bytes, "the next record"])
  record = Record { bytes: followed }
  expect record.size() == bytes.size and record.node() == node
  expect record.own_label(language) == label and record.own_label(language.other()) == other
  expect record.key(language) == label.key and record.name(language) == label.name
}

test "a missing translation falls back to the other name" {
  language = each(Language.all)
  bytes = pack(folder_3, language, Label { key: "pdf", name: "PDF" }, no_label())
  record = Record { bytes }
  expect record.has_name(language) and not record.has_name(language.other())
  expect record.name(language.other()) == "PDF".bytes
    and record.key(language.other()) == "pdf".bytes
}

test "the largest names fit" {
  name = List.filled(spelling.max_name_size, u8('n'))
  key = List.filled(4 * name.size + 2, u8('k'))
  bytes = pack(folder_3, :english, Label { key, name }, Label { key, name })
  expect Record { bytes }.name(:french) == name
}
