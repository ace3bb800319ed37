import codec
import ./samples { heading }
import ./survey { Sightings }

// Like one from the first version, it has no file names.
fn survey_of(items: [Item]) -> Survey {
  folders: List<Folder> = [
    Folder { parent: 0, name: "" },
    Folder { parent: 0, name: "a", obstacle: :denied },
  ]
  merged = Survey.from_sightings(heading, folders, Sightings { items: copy items }).items
  Survey(heading, folders, merged)
}

fn sample() -> Survey {
  survey_of([
    Item { inode: 1, kind: :folder, born: 77, bytes: 4096, folder: 0 },
    Item { inode: 2, modified_stamp: 9, bytes: 512, folder: 1, other_folders: [0] },
  ])
}

fn with_checksum(body: [u8]) -> List<u8> {
  concat([signature, body, crc.crc32(0, body).le_bytes()])
}

fn refusal(file: [u8]) -> Unreadable? {
  _ = decode(file) catch reason { return reason }
  none
}

test "a survey reads back as it was saved" (items: List<Item>) {
  saved = survey_of(items.map(item => Item {
    ..item,
    bytes: item.bytes >> 12,
    folder: item.folder % 2,
    other_folders: item.other_folders.map(folder => folder % 2),
  }))

  expect decode(encode(saved)) == saved
}

test "file names read back, and having none to save isn't taken for an older version" (
  file_names: FileNames,
) {
  names: FileNames? = each(none, Map(), file_names)
  saved = Survey(heading, sample().folders, sample().items, names)
  expect decode(encode(saved)).file_names == names
}

test "the largest steps read back" {
  (low, high) = (Int.min_value(), Int.max_value())
  saved = survey_of([
    Item { device: low, inode: high, born: high, bytes: 1, folder: 1 },
    Item { device: high, inode: low, born: low, bytes: 1, folder: 0 },
  ])
  expect decode(encode(saved)) == saved
}

test "a change to any byte, or a cut at any place, is refused" {
  file = encode(sample())
  for at in 0..file.size {
    expected: Unreadable = if at < signature.size { :not_a_survey } else { :damaged }
    var changed = copy file
    changed[at] ^= 0x10
    expect refusal(changed) == expected and refusal(file[..at]) == expected
  }
}

test "forged contents with a good checksum don't cause a panic" (position: u16, byte: u8) {
  file = encode(sample())
  var body = copy file[signature.size..file.size - checksum_size]
  body[Int(position) % body.size] = byte
  _ = decode(with_checksum(body)) catch _ { return }
}

test "sound bytes in another layout aren't called damaged" {
  expect decode(with_checksum("other")) fails :unknown_layout
}

// A round trip would still pass if both directions changed together.
test "a survey from the first version is still read" {
  hex = "835d88af99a2f7844326044f2c7b437b0500422f7405a208f32b5866cd84909e28aab5b58ab8bfc040"
    + "000100184d19001000014100010009e01900020001a2033016df308cbc0040e0004161c062d1f3f1e3d7"
  expect decode(concat(["spacewent survey\n", codec.from_hex(hex) else []])) == sample()
}
