test "a person's record keeps @ and / from being read as GEDCOM's own" {
  var out = ""
  add_person(edit out, 0, Person { entry: 0, name: "Ravi s/o Suresh", sex: :male, note: "@I2@" })
  expect out == "0 @I1@ INDI\n1 NAME Ravi s\u{2215}o Suresh\n1 SEX M\n1 NOTE @@I2@@\n"
}

test "a long value is split into lines that fit, and reads back the same" {
  value = "x".repeat(each(0..4)) + each("ab ", "@", "రవి ", "a@ ").repeat(200) + "end"
  var out = "", joined = ""
  add_text(edit out, "NOTE", value)
  for index, line in out.lines() {
    expect line.size < 255 and line.starts_with(if index == 0 { "1 NOTE " } else { "2 CONC " })
    joined.add(line[7..].trim().replace("@@", "@"))
  }

  expect joined == value
}
