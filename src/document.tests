import unicode
import ./helpers { parted, sentences_in }

test "a text is split into paragraphs and sentences" {
  expect parted("\u{feff}It rained. Did it?\r\n\r\n\r\n“Yes!” 25 fell ill. 3 left.\r\n")
    == "¶It rained.|Did it?¶“Yes!”|25 fell ill.|3 left."
  expect parted("下雨了。河水上涨。", "zh") == "¶下雨了。|河水上涨。"
  expect parted(each("", " \n\t\n")) == ""
}

test "no text is lost or repeated" (picks: List<u8>, extra: Text) {
  pieces = [
    "It",
    "dr",
    ".",
    ". ",
    "? ",
    " ",
    "\n",
    "\n\n",
    "\t",
    "12",
    "#",
    "- ",
    "(a)",
    "雨。",
    extra[..],
  ]
  text = "x{picks.map(pick => pieces[pick % pieces.size]).join("")}"
  sentences = sentences_in(text, each("en", "de"))
  expect sentences.all(sentence => sentence.text != "")
  joined = sentences.map(sentence => sentence.text).join("")
  expect unicode.words(joined).join("") == unicode.words(text).join("")
}
