// A sitting's folder. Its one file is replaced whole at each save, so a crash leaves the old
// sitting or the new one, and never answers from one moment with the time from another.
import bytes
import crc
import io
import ./sitting { Sitting }

// The file is this, a CRC-32 of the rest, and the sitting.
const signature = "examclock 1\n"

pub data Damaged {}

fn sitting_path(folder: Path) -> Path { "{folder}/sitting" }

fn encode(sitting: Sitting) -> List<u8> {
  body = bytes.encode(sitting)
  concat([signature, crc.crc32(0, body).be_bytes(), body])
}

fn decode(contents: [u8]) -> Sitting? {
  rest = try contents.strip_prefix(signature)
  checksum = try rest.be32(0)
  if crc.crc32(0, rest[4..]) != checksum { return none }
  bytes.try_decode<Sitting>(rest[4..])
}

// What's read back is exactly what was saved.
pub proof fn reads_back(sitting: Sitting) { claim decode(encode(sitting)) == sitting }

// Fails with `exists` rather than start a student's exam again.
pub fn create(folder: Path, sitting: Sitting) {
  io.make_private_folders(folder)
  io.save_new(sitting_path(folder), encode(sitting))
}

pub fn load(folder: Path) -> Sitting { decode(io.read(sitting_path(folder))) else fail Damaged {} }

// The sitting is on the disk when this returns, even if the power then fails.
pub fn save(folder: Path, sitting: Sitting) {
  claim if succeeds {
    any io.save(_, contents, is_durable) returned _ { is_durable and contents == encode(sitting) }
  }

  io.save(sitting_path(folder), encode(sitting))
}
