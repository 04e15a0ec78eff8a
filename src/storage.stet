// A sitting's folder. Its one file is replaced whole at each save, so a crash leaves the old
// sitting or the new one, and never answers from one moment with the time from another.
import bytes
import crc
import file_changes { Snapshot }
import io
import ./sitting { Sitting }

// The file is this, a CRC-32 of the rest, and the sitting.
const signature = "examclock 1\n"

pub data Damaged {}

// The folder holds a sitting other than the one that was last read or saved.
pub data Replaced {}

// Where a sitting was read from, and what may be saved over there. A runner's lock isn't enough,
// since another folder can take the name of the one that it locked.
pub type SittingFile {
  folder: Path,
  folder_as_read: io.Stat,
  contents: List<u8>,           // as they were last read or saved
  attempted: List<u8>? = none,  // by a save that failed, perhaps after it had replaced the file
}

pub data Loaded { file: SittingFile, sitting: Sitting }

fn sitting_path(folder: Path) -> Path { "{folder}/sitting" }

fn encode(sitting: Sitting) -> List<u8> {
  body = bytes.encode(sitting)
  concat([signature, crc.crc32(0, body).be_bytes(), body])
}

fn decode(contents: [u8]) -> Sitting? {
  rest = try contents.strip_prefix(signature)
  checksum = try rest.be32(0)
  if crc.crc32(0, rest[4..]) != checksum { return none }
  bytes.try_decode<Sitting>(rest[4..])
}

// What's read back is exactly what was saved.
pub proof fn reads_back(sitting: Sitting) { claim decode(encode(sitting)) == sitting }

// Fails with `exists` rather than start a student's exam again.
pub fn create(folder: Path, sitting: Sitting) {
  io.make_private_folders(folder)
  io.save_new(sitting_path(folder), encode(sitting))
}

pub fn load(folder: Path) -> Loaded {
  claim if succeeds {
    decode(result.file.contents) == result.sitting and result.file.attempted is none
  }

  contents = io.read(sitting_path(folder))
  sitting = decode(contents) else fail Damaged {}
  folder_as_read = io.stat(folder) else fail io.error(folder, :missing)
  Loaded { file: SittingFile { folder, folder_as_read, contents }, sitting }
}

spec fn SittingFile.is_own(self, found: List<u8>) -> Bool {
  found == @contents or found == @attempted
}

// The sitting is on the disk when this returns, even if the power then fails.
pub fn save(edit file: SittingFile, sitting: Sitting) {
  claim if succeeds {
    any Snapshot.replace_if_unchanged(_, _, written) returned _ { written == encode(sitting) }
  }

  // No other sitting is ever saved over.
  claim never uses files except [files.read, Snapshot.replace_if_unchanged]
  claim before Snapshot.replace_if_unchanged(expected) {
    if expected.bytes is some(replaced) { (old file).is_own(replaced) }
  }

  // Nor is one ever taken for this one, not even an earlier copy of it.
  claim every other: List<u8> {
    if file.is_own(other) {
      other == encode(sitting) or (fails and (old file).is_own(other))
    }
  }

  path = sitting_path(file.folder)
  found = file_changes.snapshot(path)
  if found.bytes is some(contents) {
    if contents == file.attempted { file.contents = contents }
    if contents != file.contents { fail Replaced {} }
  } else if not file.is_in_same_folder() {
    // Another sitting may be on its way into this folder.
    fail io.error(path, :missing)
  }

  encoded = encode(sitting)
  found.replace_if_unchanged(path, encoded) catch e {
    file.attempted = encoded
    fail e
  }

  (file.contents, file.attempted) = (encoded, none)
}

fn SittingFile.is_in_same_folder(self) -> Bool {
  io.stat(@folder) is some(now) and now.is_same_file(@folder_as_read)
}
