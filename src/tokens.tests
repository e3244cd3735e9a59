fn first(text: Str) -> (Kind, Text) {
  token = next(text, 0)
  (token.kind, text.bytes[token.start..token.end].utf8_lossy())
}

test first {
  "IFCBEAM("          => (:keyword, "IFCBEAM")
  "!Vendor_1("        => (:keyword, "!Vendor_1")
  "_PRIVATE("         => (:keyword, "_PRIVATE")
  "END-ISO-10303-21;" => (:keyword, "END-ISO-10303-21")
  "#012,"             => (:reference, "#012")
  "12)"               => (:number, "12")
  "-0.,"              => (:number, "-0.")
  "+1.500E-03,"       => (:number, "+1.500E-03")
  "1e5,"              => (:number, "1e5")
  ".T.,"              => (:enumeration, ".T.")
  `"0FF",`            => (:binary, `"0FF"`)
  "$,"                => (:unset, "$")
  "*,"                => (:derived, "*")
  " \r\n\t;"          => (:semicolon, ";")
  "/* '#1; */ /**/="  => (:equals, "=")
  " /* last */ "      => (:end_of_text, "")
}

test "a string ends at its closing quote, whatever it holds" {
  string = each(
    `''`,
    `'see #12; /* (not a comment)'`,
    `'12'' 6"'`,
    `''''`,
    "'Träger\nB1'",
    `'\S\' 12'`,
    `'\X2\00E4\X0\\S\''`,
    `'\X2\S\'`,
    `'\X4\S\'`,
    `'\PA\\S\''`,
    `'\PI\\S\''`,
    `'\X\E4\S\''`,
    `'C:\\S\\'`,
    `'C:\models\'`,
  )
  expect first("{string},'next'") == (:string, string)
}

test "a token that's malformed or never closed is invalid" {
  text = each("#", "#A", "-", "-.5", "1.E", "1.E+", ".T", "..", `"0G"`, "'a", "'a''", "/*/", "@1")
  expect next(text, 0).kind is :invalid
}

test "any text reads back from between quotes" (text: Str) {
  string = "'{text.replace(`\`, `\\`).replace("'", "''")}'"
  expect first("{string})") == (:string, string)
}
