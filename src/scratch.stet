// Bytes that are put aside to be read back later. They're kept in memory until there are too many,
// and then in a file that has no name, so that nothing is left behind.
//
// The file is never synced, so nothing says if the disk fails to keep it. Each block's checksum is
// held in memory instead.
import crc
import io
import ./store_folder

// Writes of about this size were the quickest.
const write_bytes = 1 << 16

// A read takes whole blocks, so larger ones would waste more of it.
const block_bytes = 1 << 11

pub data DamagedScratch {}

pub DamagedScratch is Shown {
  fn text(self) -> LogLine { "the disk didn't keep the load's copy of its input" }
}

// The first `spilled` bytes are in the file, and the rest in `tail`, which is where more are added.
pub unique type Scratch {
  folder: io.Folder,
  file: io.File? = none,
  spilled: Size = 0,
  checksums: List<u32> = [],
  pub tail: List<u8> = [],
  written: ProofOnly<List<u8>> = proof_only([]),
}
  claim @written.size == @spilled and (@spilled == 0 or @file is not none)

pub spec fn Scratch.contents(self) -> [u8] { @written + @tail }

// Each read of the file has given back what was written there.
pub spec fn is_kept() -> Bool {
  every Scratch.read_spilled(scratch, at, into) returned _ {
    at + into.size <= scratch.written.size and into == scratch.written[at..at + into.size]
  }
}

pub fn Scratch.new(take folder: io.Folder) -> Scratch { Scratch { folder } }

pub fn Scratch.size(self) -> Size { @spilled + @tail.size }

// Moves most of the tail to the file, if it's long.
pub fn Scratch.make_room(edit self) {
  // However much is put aside, little of it stays in memory.
  claim if succeeds { @tail.size < write_bytes }
  claim @contents() == (old self).contents()
  claim @written == old @written or any io.File.write_at(_, at, bytes) returned _ {
    at == old @spilled and @written == old @written + bytes
  }

  if @tail.size < write_bytes { return }

  if @file is none { @file = store_folder.create_unnamed(@folder) }
  file = @file else panic("it was just made")
  size = @tail.size - @tail.size % write_bytes
  file.write_at(@spilled, @tail[..size])
  for block in @tail[..size].chunks(block_bytes) { @checksums.push(crc.crc32c(0, block)) }
  @written = proof_only(@written + @tail[..size])
  @spilled += size
  @tail.remove_range(0, size)
}

pub fn Scratch.read(self, at: Size, edit into: [u8]) {
  require at + into.size <= @size()

  claim if succeeds and is_kept() { into == @contents()[at..at + into.size] }

  in_file = (@spilled - at).clamp(0, into.size)
  if in_file > 0 { @read_spilled(at, edit into[..in_file]) }
  if in_file < into.size {
    into[in_file..].copy_from(@tail[at + in_file - @spilled..at + into.size - @spilled])
  }
}

fn Scratch.read_spilled(self, at: Size, edit into: [u8]) {
  proved require at + into.size <= @spilled

  file = @file else panic("only a file has spilled bytes")
  first = at / block_bytes
  checksums = @checksums[first..(at + into.size).ceil_div(block_bytes)]
  blocks = file.read_exact(first * block_bytes, checksums.size * block_bytes)
    else fail DamagedScratch {}

  for index, checksum in checksums {
    if crc.crc32c(0, blocks.chunk(index, block_bytes)) != checksum { fail DamagedScratch {} }
  }

  into.copy_from(blocks[at % block_bytes..][..into.size])
}
