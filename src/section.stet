// A piece of a pack that has a checksum of its own, so that it can be trusted without the rest.
import crc
import io
import ./pages { part_of }
import ./varint { Damaged }

// The checksum is a CRC-32C.
pub data Section { start: Size, size: Size, checksum: u32 }

pub fn Section.read(self, file: io.File) -> List<u8> {
  claim if succeeds { crc.crc32c(0, result) == @checksum }
  claim every contents: List<u8> {
    if succeeds and io.holds(file.name, contents) { result == part_of(contents, @start, @size) }
  }

  bytes = file.read_exact(@start, @size) else fail Damaged {}
  if crc.crc32c(0, bytes) != @checksum { fail Damaged {} }
  bytes
}

// Reads it into a list that's used again and again, which is quicker for many small sections.
pub fn Section.read_into(self, file: io.File, edit bytes: List<u8>) {
  claim if succeeds { crc.crc32c(0, bytes) == @checksum }
  claim every contents: List<u8> {
    if succeeds and io.holds(file.name, contents) { bytes == part_of(contents, @start, @size) }
  }

  bytes.truncate(@size)
  bytes.grow_to(@size, 0)
  if file.read_at(@start, edit bytes) < @size { fail Damaged {} }
  if crc.crc32c(0, bytes) != @checksum { fail Damaged {} }
}
