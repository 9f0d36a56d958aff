test "a file has a header that gives its language and its charset" {
  expect write("fr-CA", []).lines() == [
    `msgid ""`,
    `msgstr ""`,
    `"Language: fr-CA\n"`,
    `"MIME-Version: 1.0\n"`,
    `"Content-Type: text/plain; charset=UTF-8\n"`,
    `"Content-Transfer-Encoding: 8bit\n"`,
  ]
}

expect quote("Say \"hi\"\nC:\\temp") == `"Say \"hi\"\nC:\\temp"`
expect quote("\r\t\x07\x08\x0b\x0c\x001 « é »") == `"\r\t\a\b\v\f\0001 « é »"`
