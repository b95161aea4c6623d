test "a quantity is a plain decimal above zero, and is never rounded" {
  good = each("1", "0.000001", "1000000000000", "2.5000000")
  expect parse("IMPORT E1 BOLT {good} 2026-01-10 2027-07-10") is :command(_)

  bad = each("0", "-1", "+1", "2E4", "1,000", "1.2.3", ".", "0.0000001", "1000000000000.000001")
  expect parse("IMPORT E1 BOLT {bad} 2026-01-10 2027-07-10") fails Rejection { code: :syntax, .. }
}

test "a missing, extra or malformed argument is refused" {
  line = each(
    "ENTRY",
    "ENTRY E1 E2",
    "ENTRY AÑO",
    "ENTRY {"A".repeat(41)}",
    "IMPORT E1 BOLT 5 2026-01-10",
    "IMPORT E1 BOLT 5 2026-02-30 2027-07-10",
  )
  expect parse(line) fails Rejection { code: :syntax, .. }
}

test "no line makes the parser panic" (line: List<u8>) {
  _ = parse(line) catch _ { return }
}
