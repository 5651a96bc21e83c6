import ./helpers { all_notes, readings }

test "HKD and CZK have their minus, their m and their brackets" {
  expect all_notes("The balance was -HKD 500.", "de", "Der Saldo betrug 500 HKD.")
    == ["≠ has 500 where the original has -500"]
  expect all_notes("It cost HKD 5m in all.", "de", "Es kostete insgesamt 5 HKD.")
    == ["≠ has 5 where the original has 5.000.000"]
  expect all_notes("| Net | (CZK 1,200) |", "de", "| Netto | 1.200 CZK |")
    == ["≠ column 2 has 1.200 where the original has -1.200"]
}

test "every currency sign and widely used code behaves as USD does" {
  codes = "USD EUR HKD CZK HUF RON TRY UAH ILS AED SAR ZAR KRW SGD TWD THB IDR MYR PHP NZD ARS CLP"
  for currency in "$ £ ¥ € ₹ ฿ ＄ ￡ ￥ ￦ ￠ HK$ HK＄ kr zł руб {codes}".words() {
    for (form, values) in [
      ("It was -C 500 or -C7.", "-500, -7"),
      ("It was C-500.", "-500"),
      ("It was − C 500.", "-500"),
      ("It cost C 5m or 7 k C.", "5000000, 7000"),
      ("It cost 5 C-10 C.", "5, 10"),
      ("| Net | (C 1,200) | C(7)m | (5) C |", "-1200, -7000000, -5"),
    ] {
      text = form.replace("C", currency)
      expect (text, readings(text)) == (text, readings(values))
    }
  }
}

test "a word that only looks like a currency isn't one" {
  expect readings("At COP-28, Sankr-5 ran 7 m krona and 9 m złota.") == readings("28, 5, 7, 9")
}

test "a point after kr is no decimal point" {
  expect readings("It cost kr.500, or $.50.") == readings("500, 0.5")
}
