import unicode

test "a quantity is a plain decimal above zero, and is never rounded" {
  good = each("1", "0.000001", "1000000000000", "2.5000000")
  expect parse("IMPORT E1 BOLT {good} 2026-01-10 2027-07-10") is :command(_)

  bad = each("0", "-1", "+1", "2E4", "1,000", "1.2.3", ".", "0.0000001", "1000000000000.000001")
  expect parse("IMPORT E1 BOLT {bad} 2026-01-10 2027-07-10") fails Rejection { code: :syntax, .. }
}

test "a missing, extra or malformed argument is refused" {
  line = each(
    "ENTRY",
    "ENTRY E1 E2",
    "ENTRY AÑO",
    "ENTRY {"A".repeat(41)}",
    "IMPORT E1 BOLT 5 2026-01-10",
    "IMPORT E1 BOLT 5 2026-02-30 2027-07-10",
  )
  expect parse(line) fails Rejection { code: :syntax, .. }
}

test "if it's both too long and malformed, a recipe is over its limit and a clearance is malformed" {
  pairs = List.filled_by(500, i => "P{i + 1} 1").join(" ") + " P1 1"
  expect parse("RECIPE FAN 2026-01-01 {pairs}") fails Rejection {
    code: :limit,
    message: "a recipe can have 500 parts",
  }

  expect parse("CLEAR D3 returned 2026-06-05 {pairs}") fails Rejection {
    code: :syntax,
    message: "P1 is listed twice",
  }
}

test "no line makes the parser panic" (line: List<u8>) {
  _ = parse(line) catch _ { return }
}

// ## Notes

const explain_request = "EXPLAIN S1 LAMP 2026-03-01 BOLT 7 other"

fn is_accepted(line: Str) -> Bool {
  _ = parse(line) catch rejection {
    expect rejection.code == :syntax
    return false
  }

  true
}

test "of all Unicode's characters, just the visible letters and decimal digits make a note" {
  set_time_limit(120s)
  readable = ["Lu", "Ll", "Lt", "Lm", "Lo", "Nd"]
  hangul_fillers = [0x115f, 0x1160, 0x3164, 0xffa0]  // the letters that are meant to be invisible
  for code in 0..=0x10ffff {
    c = Char.of(u32(code)) else continue
    is_note = readable.has(unicode.category(c).label) and not hangul_fillers.has(code)
    expect (code, is_accepted("REVERSE D1 {c}")) == (code, is_note)
  }
}

test "blanks and punctuation don't make a note, alone or together" {
  var unreadable = "\u{2800}\u{1d159}\u{fff9}\u{13430}\u{301}.".char_list()
  for property in ["White_Space", "Default_Ignorable_Code_Point"] {
    ranges = unicode.property_ranges(property) else panic("it's a Unicode property")
    for range in ranges.chunks(2) {
      for code in range[0]..=range[1] { unreadable.push(Char(u32(code))) }
    }
  }

  for c in unreadable {
    for note in ["{c}", "{c}{c}{c}", "{c} \u{200b}\u{a0}"] {
      expect not is_accepted("{explain_request} {note}")
    }
  }
}

test "a note with a letter or a digit is kept as it was typed" {
  typed = each("7", "-7", "(٧)", "Peña", "发票", "factura\u{a0}118", "\u{feff}x\u{a0}")
  expect parse("{explain_request} {typed}") is :command(:explain(_, _, _, _, _, note))
    and note == typed
}
