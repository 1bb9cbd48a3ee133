// The save file: a checksum, and then the whole run. It holds the heap and the marker themselves,
// and not just moves to replay, so that a later change to the generator can't alter a saved game.
import bytes
import crc
import io
import ./run { Run }

pub data Damaged {}

pub Damaged is Shown {
  fn text(self) -> LogLine {
    "the file is damaged, or isn't a saved game, so it's been left alone"
  }
}

pub fn encode(current: Run) -> List<u8> { with_checksum(bytes.encode(current)) }

fn with_checksum(body: [u8]) -> List<u8> {
  var file = List<u8>()
  file.put_le32(crc.crc32(0, body))
  file.extend(body)
  file
}

pub fn decode(file: [u8]) -> Run? {
  checksum = try file.le32(0)
  body = file[4..]
  if crc.crc32(0, body) != checksum { return none }
  current = try bytes.try_decode<Run>(body)
  if current.is_intact() { current } else { none }
}

// Returns none if nothing has been saved there.
pub fn load(path: Path) -> Run? {
  claim if succeeds and result is some(current) { current.has_true_plan() and current.is_intact() }
  claim if succeeds and result is some(current) { current.has_true_record() }

  // A file that can't be read, or isn't a run, is never taken for a missing one.
  claim if succeeds and result is none { io.read(path) failed io.Error { reason: :missing, .. } }
  claim if succeeds {
    every io.read(_) returned file { decode(file) is not none }
  }

  file = io.read(path) catch io.Error { reason: :missing, .. } { return none }
  var current = decode(file) else fail Damaged {}
  current.check_plan()
  current.check_record()
  current
}

pub fn store(path: Path, current: Run) {
  // A run is only saved if it will be accepted as it is when it's read.
  proved require current.is_intact(), current.has_true_plan(), current.has_true_record()

  io.save(path, encode(current))
}

// An intact run comes back from its save exactly as it was.
pub proof fn resumes_exactly(current: Run) {
  require current.is_intact()
  claim decode(encode(current)) == current
}
