test "a record's format, worked by hand" {
  var records = Records.new()
  _ = records.push(5, Fields.new(260, :folder(131), :french, "OU", "Ors"))
  expect records.text.bytes[..5] == [5, 3, 64, 2, 64]
  expect records.text.bytes[5..10] == "OrsOU".bytes
  expect records.text.bytes[10..19] == [3, 1, 0, 0, 0, 0, 0, 0, 0]
  expect records.text.bytes[19..] == [4, 2, 0, 0, 0, 0, 0, 0, 0]
}

type Field = Text where 1 <= it.size <= 300

test "a record gives back what was packed" (
  serial: Serial,
  node: Node,
  language: Language,
  names: [Field; 2],
) {
  var records = Records.new()
  fields = Fields.new(serial, node, language, names[0], names[1])
  offsets = [records.push(5, fields), records.push(5, fields)]
  record = records.at(offsets[0])
  expect record.size() == offsets[1] and record.fields() == fields
  expect record.folder() == 5
  expect (record.kind() == :folder) == (node is :folder(_))
  expect record.name(language) == names[0] and record.name(language.other()) == names[1]
  expect record.name_bytes(language) == names[0].bytes
}

test "a missing translation falls back to the other name" {
  language = each(Language.all)
  var records = Records.new()
  offset = records.push(5, Fields.new(1, :folder(3), language, "PDF", ""))
  record = records.at(offset)
  expect record.has_name(language) and not record.has_name(language.other())
  expect record.name(language.other()) == "PDF"
}

test "the largest names fit in a record" {
  name = "n".repeat(max_name_size)
  fields = Fields { serial: 1, node: :folder(3), names: [name, name] }
  var records = Records.new()
  offset = records.push(5, fields)
  expect records.at(offset).fields() == fields
}

test "closing up keeps the other records" (items: List<(Field, Bool)>) {
  var records = Records.new()
  offsets = items.map(item => records.push(5, Fields.new(1, :file(7), :english, item.0, "")))
  var removed = List<Size>(), kept_size = 0
  for i, item in reverse items {
    if item.1 { removed.push(offsets[i]) } else { kept_size += records.at(offsets[i]).size() }
  }

  relocation = records.close_up(removed)
  expect records.size() == kept_size
  for i, item in items {
    if not item.1 {
      expect records.at(relocation.new_offset(offsets[i])).name(:english) == item.0
    }
  }
}
