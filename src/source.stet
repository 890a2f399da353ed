// A module's bytes, which can be read a range at a time.
import io

// `stat` is how the file was when it was opened.
pub type Source = file(io.File, stat: Stat) | memory(List<u8>)

// Any range of a file has to fit in a list.
const max_size = 1 << 47
pub type Stat = io.Stat where 0 <= it.size <= max_size

pub data Unreadable { message: Text }

// Someone has written to the file since it was opened.
pub data Changed {}

// A file that's smaller than this gains nothing from being read in pieces.
const min_size_on_disk = 64 * 1024

// A pipe or a small file is read into memory.
pub fn Source.open(path: Path) -> Source fails Unreadable {
  {
    file = io.open(path)
    stat = file.stat()
    if stat.kind == :file and min_size_on_disk <= stat.size <= max_size { return :file(file, stat) }
    Source.memory(file.read_all())
  } catch e {
    fail Unreadable { message: "{e}" }
  }
}

pub fn Source.size(self) -> Size {
  match self {
    :file(_, stat) => stat.size
    :memory(bytes) => bytes.size
  }
}

// Returns a range of bytes, and then `zeros` zeros. Every call sees the same version of a file.
pub fn Source.read(self, start: Int, end: Int, zeros: Size = 0) -> List<u8>
    fails Unreadable | Changed {
  require 0 <= start <= end <= @size()
  claim if succeeds { result.size == end - start + zeros }

  size = end - start
  var bytes = List.filled(size + zeros, u8(0))
  match self {
    :file(file, stat) => {
      is_intact = (file.read_at(start, edit bytes[..size]) == size
          and file.stat() == stat) catch e {
        fail Unreadable { message: "{e}" }
      }

      if not is_intact { fail Changed {} }
    }
    :memory(whole) => bytes[..size].copy_from(whole[start..end])
  }

  bytes
}
