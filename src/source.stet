// A module's bytes, which can be read a range at a time.
import io

// `stat` is how the file was when it was opened.
pub type Source = file(io.File, stat: io.Stat) | memory(List<u8>)

pub data Unreadable { message: Text }

// Someone has written to the file since it was opened.
pub data Changed {}

// A file that's smaller than this gains nothing from being read in pieces.
const min_size_on_disk = 64 * 1024

// A pipe or a small file is read into memory.
pub fn Source.open(path: Path) -> Source fails Unreadable {
  {
    file = io.open(path)
    stat = file.stat()
    if stat.kind == :file and stat.size >= min_size_on_disk { return :file(file, stat) }
    Source.memory(file.read_all())
  } catch e {
    fail Unreadable { message: "{e}" }
  }
}

pub fn Source.size(self) -> Int {
  match self {
    :file(_, stat) => stat.size
    :memory(bytes) => bytes.size
  }
}

// Returns a range of bytes, and then `zeros` zeros. Every call sees the same version of a file.
pub fn Source.read(self, start: Int, end: Int, zeros: Size = 0) -> List<u8>
    fails Unreadable | Changed {
  size = end - start
  var bytes = List.filled(size + zeros, u8(0))
  match self {
    :file(file, stat) => {
      is_intact = (file.read_at(start, edit bytes[..size]) == size
          and file.stat() == stat) catch e {
        fail Unreadable { message: "{e}" }
      }

      if not is_intact { fail Changed {} }
    }
    :memory(whole) => bytes[..size].copy_from(whole[start..end])
  }

  bytes
}
