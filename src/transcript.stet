// The only way that this program writes to a file. A transcript says, for proofs, which file it is
// and all that has been written to it. It takes no memory.
import io

// `path` is what the open file calls itself, and `name` is its name in the output's folder.
pub unique type Transcript {
  pub readonly path: ProofOnly<Text>,
  pub readonly name: ProofOnly<Text>,
  pub readonly bytes: ProofOnly<List<u8>>,
}

pub fn create(folder: io.Folder, name: Str) -> (io.File, Transcript) {
  claim io.Folder.create_new.calls.size <= 1
  claim if succeeds {
    any io.Folder.create_new(within, made, _, _, _) returned _ {
      within.name == folder.name and made == name
    }
  }

  claim if succeeds {
    result.1.path == result.0.name and result.1.name == name and result.1.bytes.is_empty()
  }

  file = folder.create_new(name, replacing: none)
  written = Transcript {
    path: proof_only(file.name),
    name: proof_only(name),
    bytes: proof_only([]),
  }

  (file, written)
}

pub fn Transcript.add(edit self, file: io.File, bytes: [u8]) {
  proved require file.name == @path
  claim @path == old @path and @name == old @name
  claim @bytes == if succeeds { old @bytes + bytes } else { old @bytes }

  // The file gets just those bytes, once.
  claim io.File.add.calls.size <= 1
  claim before io.File.add(to, added) { to.name == file.name and added == bytes }
  claim if succeeds { io.File.add returned _ }

  file.add(bytes)
  @bytes = proof_only(@bytes + bytes)
}

// Reads back some of what has been added.
pub fn Transcript.read(self, file: io.File, at: Size, size: Size) -> List<u8> {
  proved require file.name == @path, at + size <= @bytes.size
  claim never uses files except [files.read]
  claim if succeeds { result.size == size }
  claim if succeeds and io.holds(@path, @bytes) { result == @bytes[at..at + size] }

  file.read_exact(at, size) else fail file.error(:changed)
}

// A file that's all on the disk, and that nothing more can be added to.
pub type Finished { pub readonly name: ProofOnly<Text>, pub readonly bytes: ProofOnly<List<u8>> }

pub fn Transcript.finish(take self, file: io.File) -> Finished {
  proved require file.name == @path
  claim if succeeds { result.name == old @name and result.bytes == old @bytes }
  claim if succeeds {
    any io.File.sync(synced) returned _ { synced.name == file.name }
  }

  file.sync()
  Finished { name: @name, bytes: @bytes }
}
