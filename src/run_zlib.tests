import ./inflate { inflate }

fn reads_back(runs: [(u8, Size)]) -> Bool {
  var compressor = Compressor()
  for (byte, length) in runs { compressor.add_run(byte, length) }
  inflate(compressor.finish()) == runs.flat_map(((byte, length)) => List.filled(length, byte))
}

test "every byte, and every length up to two whole copies" {
  expect reads_back([])
  for length in 0..530 { expect reads_back([(u8(length % 256), length)]) }
}

test "any runs read back" (runs: List<(u8, u16)>) {
  expect reads_back(runs.map(((byte, length)) => (byte, Size(length % 1000))))
}

test "a run that's longer than the checksum's modulus reads back" {
  expect reads_back([(7, 3), (255, adler_modulus + each(-1, 0, 1000)), (1, 2)])
}
