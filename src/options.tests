test "a file's name may give its language" {
  expect tag_in_name(each("de.txt", "v1.2/report.de.txt", "report_de.md")) == "de"
  expect tag_in_name("report.de-CH.txt") == "de-CH"
  expect tag_in_name(each("report.md", "report.v2.txt", "de/report.txt", "")) is none
}
