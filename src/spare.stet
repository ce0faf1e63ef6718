// Files that do nothing but take up room. No season may be deleted until a new manifest is saved,
// so on a full disk `expire` gives up one of these to make way for it. Any other change does so
// only in `Store.make_ready`, to clear away a filter that was never committed, and then puts it
// back.
import io

// There are several, so that `expire` can be run again if another program takes what it gave up.
pub const names: List<Text> = List.filled_by(4, index => ".room-for-expire-{index + 1}")

// Together they're within the 1 MB that a store may set aside.
const file_size = 240 * 1024

// To save a file, a disk needs whole blocks, and some for its own records.
const overhead = 64 * 1024

// Brings each file up to its size. If the disk fills first, they keep what did fit.
pub fn set_aside(folder: io.Folder) {
  claim never uses files except [files.read, io.Folder.open_to_write, io.File.add, io.File.sync]
  claim before io.Folder.open_to_write(_, name, _, _, _) { names.has(name) }

  for name in names {
    size = folder.stat(name)?.size else 0
    if size >= file_size { continue }

    // Zeros would take no room on a disk that compresses, or in a sparse copy.
    file = folder.open_to_write(name)
    file.add(Random.bytes(file_size - size))
    file.sync()
  }
}

// Makes room to save a file of this size, or as much room as it can.
pub fn give_up(folder: io.Folder, size: Size) {
  claim before io.Folder.remove(_, name, _) { names.has(name) }

  var needed = size + overhead
  for name in reverse names {
    if needed > 0 and folder.stat(name) is some(found) {
      folder.remove(name) catch e {
        // If it's still there, another will do as well.
        if folder.stat(name) is not none { continue }
        fail e
      }

      needed -= found.size
    }
  }
}
