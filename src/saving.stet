// Saves a dosa's files in a folder, unless that would leave them among another's placemats.
import io
import ./placemats

// The folder has placemats that wouldn't be replaced, so nothing was changed.
pub data Leftovers { names: List<Text> }

// A file couldn't be saved, and those before it already were.
pub data PartlySaved { cause: io.Error }

pub fn save(folder: Path, files: [placemats.File]) {
  claim if succeeds {
    every file in files { io.save(_, file.contents.bytes) returned _ }
  }

  found = io.list_names(folder) catch io.Error { reason: :missing, .. } { [] }
  names = placemats.leftovers(found, files)
  if not names.is_empty() { fail Leftovers { names } }

  io.make_folders(folder)
  for file in files {
    io.save("{folder}/{file.name}", file.contents) catch cause { fail PartlySaved { cause } }
  }
}
