// The only way that this program writes to a file. A transcript says, for proofs, which file it is
// and all that has been written to it. It takes no memory.
import io

pub unique type Transcript {
  pub readonly name: ProofOnly<Text>,
  pub readonly bytes: ProofOnly<List<u8>>,
}

pub fn create(path: Path) -> (io.File, Transcript) {
  claim io.create_new.calls.size <= 1
  claim if succeeds {
    any io.create_new(made, _) returned _ { made == path }
  }

  claim if succeeds {
    result.0.name == path.display()
      and result.1.name == path.display()
      and result.1.bytes.is_empty()
  }

  file = io.create_new(path, replacing: none)
  written = Transcript { name: proof_only(file.name), bytes: proof_only([]) }
  (file, written)
}

pub fn Transcript.add(edit self, file: io.File, bytes: [u8]) {
  proved require file.name == @name
  claim @name == old @name
  claim @bytes == if succeeds { old @bytes + bytes } else { old @bytes }

  // The file gets just those bytes, once.
  claim io.File.add.calls.size <= 1
  claim before io.File.add(to, added) { to.name == file.name and added == bytes }
  claim if succeeds { io.File.add returned _ }

  file.add(bytes)
  @bytes = proof_only(@bytes + bytes)
}

// A file that's all on the disk, and that nothing more can be added to.
pub type Finished { pub readonly name: ProofOnly<Text>, pub readonly bytes: ProofOnly<List<u8>> }

pub fn Transcript.finish(take self, file: io.File) -> Finished {
  proved require file.name == @name
  claim if succeeds { result.name == old @name and result.bytes == old @bytes }
  claim if succeeds {
    any io.File.sync(synced) returned _ { synced.name == file.name }
  }

  file.sync()
  Finished { name: @name, bytes: @bytes }
}
