// What a clerk reviews before sealing a shipment.
import codec
import sha256
import ./replies
import ./worksheets { Worksheet }

// The code is the digest of the rows. A clerk quotes it to say which figures they mean to seal.
pub data Review { rows: List<Text>, code: Text }

pub fn Review.new(worksheet: Worksheet) -> Review {
  rows = replies.worksheet_rows(worksheet)
  code = codec.hex(sha256.sha256(rows.join("\n")))
  Review { rows, code }
}
