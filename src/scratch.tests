import file_details
import random
import system { FakeDisk }

with Fs, Disk, FileInfo, FileControl = FakeDisk.new()

// Returns what was put aside too. It's in the disk's only file, apart from a tail.
fn filled_scratch(edit rng: random.Rng) -> (Scratch, List<u8>) {
  var scratch = Scratch.new(io.Folder.open_to_edit(".")), all = List<u8>()
  while all.size < 2 * write_bytes + 100 {
    piece = List.filled_by(1 + rng.below(200), _ => u8(rng.below(256))).repeat(rng.below(200))
    all.extend(piece)
    scratch.tail.extend(piece)
    scratch.make_room()
  }

  (scratch, all)
}

fn Scratch.bytes(self, start: Size, end: Size) -> List<u8> {
  var found = List.filled(end - start, u8(0))
  @read(start, edit found)
  found
}

type Harm = nothing | wrong_bit | lost_block | misplaced_block | cut_short

test "a read gives what was put aside, or else fails because the file was harmed" (seed: u8) {
  var rng = random.new(seed)
  (scratch, all) = filled_scratch(edit rng)
  harm = each(Harm.all)
  at = rng.below(scratch.spilled)
  for _, edit file in Fs.files {
    match harm {
      :nothing => {}
      :wrong_bit => file[at] ^= 1
      :lost_block => file.chunk(at / 4096, 4096).fill(0)
      :misplaced_block => file.chunk(at / 4096, 4096).copy_from(all.chunk(rng.below(8), 4096))
      :cut_short => file.truncate(at)
    }
  }

  for _ in 0..20 {
    start = rng.choice([at, max(at - rng.below(9000), 0), rng.below(all.size)]) else 0
    end = min(start + rng.below(rng.choice([3, 9000, all.size]) else 1), all.size)
    found = scratch.bytes(start, end) catch DamagedScratch(_) {
      expect harm is not :nothing
      continue
    }

    expect found == all[start..end]
  }
}

test "the file is private and has no name, whatever the umask" {
  Fs.default_umask = 0
  var rng = random.new(1)
  (scratch, _) = filled_scratch(edit rng)
  expect scratch.file is some(file) and file_details.metadata_of(file).mode == 0o600
  expect io.list_names(".").is_empty()
}
