// The format of the store's file, which has one line for each commit:
//
//     CHECKSUM {"number":1,"commit":{…},"needs_mark":true}
//
// The newline is the line's seal.
import crc
import json { Json }
import ./parts { Commit, Stamp }

pub const seal: u8 = '\n'

// The number shows up a line that was lost, repeated or moved. A record with `needs_mark` is only
// shown once the mark has reached it. The first release's were committed by their seals.
pub data Record { number: Stamp, commit: Commit, needs_mark: Bool = false }

Record is Json { is_saved = true }

pub fn path_in(folder: Path) -> Path { "{folder}/journal" }

// The record's line, without its seal.
pub fn encode(record: Record) -> Text {
  body = json.encode(record)
  "{checksum(body)} {body}"
}

pub fn decode(line: [u8]) -> Record? {
  (sum, some(body)) = line.cut(' ') else return none
  if sum != checksum(body).bytes { return none }
  json.decode_saved<Record>(body) catch _ { none }
}

pub proof fn a_record_reads_back(record: Record) {
  claim decode(encode(record)) is some(found) and found == record
}

pub fn checksum(body: [u8]) -> Text { Int(crc.crc32c(0, body)).hex(8) }
