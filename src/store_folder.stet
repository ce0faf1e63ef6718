// Finds a store's folder and reads its manifest. Neither takes the lock, or changes anything.
import io
import ./damage { Damaged }
import ./manifests { Manifest }
import ./refusals { Refusal }

pub fn open_to_read(path: Path) -> io.Folder {
  io.Folder.open_to_read(path) catch io.Error { reason: :missing, .. } { fail Refusal.no_store }
}

pub fn load_manifest(folder: io.Folder) -> Manifest {
  saved = folder.read("manifest") catch io.Error { reason: :missing, .. } { fail Refusal.no_store }
  manifests.decode(saved) else fail Damaged { file: folder.name_of("manifest") }
}
