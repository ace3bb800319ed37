// A survey as the bytes of a file: a signature, the contents, and a checksum of the contents.
import bytes { Bytes }
import crc
import io
import ./survey { ByteCount, FileNames, Folder, Heading, Item, Survey }

const signature = "spacewent survey\n"
const checksum_size = 4

data Contents {
  heading: Heading,
  folders: List<Folder>,
  rows: List<Row>,
  file_names: FileNames? = none,
}

Contents is Bytes { is_saved = true }

// An item, written as its difference from the one before. Files with neighboring inodes tend to
// have been made together, and a small number takes one byte. The steps wrap, so any number fits.
data Row {
  device_step: Int,
  inode_step: Int,
  is_folder: Bool,
  born_step: Int?,
  modified_change: u32,
  bytes: ByteCount,
  folder_step: Int,
  other_folders: List<Size>,
}

// What the next row's steps start from.
data Previous {
  device: Int = 0,
  inode: Int = 0,
  born: Int = 0,
  modified_stamp: u32 = 0,
  folder: Size = 0,
}

fn Previous.advance_to(edit self, item: Item) {
  self = Previous {
    device: item.device,
    inode: item.inode,
    born: item.born else @born,
    modified_stamp: item.modified_stamp,
    folder: item.folder,
  }
}

fn row_for(item: Item, previous: Previous) -> Row {
  claim item_for(result, previous) == item

  Row {
    device_step: item.device -% previous.device,
    inode_step: item.inode -% previous.inode,
    is_folder: item.kind is :folder,
    born_step: item.born.map(born => born -% previous.born),
    modified_change: item.modified_stamp ^ previous.modified_stamp,
    bytes: item.bytes,
    folder_step: item.folder - previous.folder,
    other_folders: item.other_folders,
  }
}

fn item_for(row: Row, previous: Previous) -> Item? {
  Item {
    device: previous.device +% row.device_step,
    inode: previous.inode +% row.inode_step,
    kind: if row.is_folder { :folder } else { :file },
    born: row.born_step.map(step => previous.born +% step),
    modified_stamp: previous.modified_stamp ^ row.modified_change,
    bytes: row.bytes,
    folder: try Size.of(try row.folder_step.checked_add(previous.folder)),
    other_folders: row.other_folders,
  }
}

fn rows_for(items: [Item]) -> List<Row> {
  claim stand_for(result, items)

  var rows = List<Row>(), previous = Previous {}
  for at, item in items {
    invariant previous == previous_after(items[..at]) and rows.size == at

    // Each row so far gives back its item.
    invariant every i in 0..at { item_for(rows[i], previous_after(items[..i])) == items[i] }

    rows.push(row_for(item, previous))
    previous.advance_to(item)
  }

  rows
}

fn items_for(rows: [Row]) -> List<Item>? {
  claim every saved: List<Item> {
    if stand_for(rows, saved) { result == saved }
  }

  var items = List<Item>(), previous = Previous {}
  items.reserve(rows.size)
  for at, row in rows {
    invariant every saved: List<Item> {
      if stand_for(rows, saved) {
        items == saved[..at] and previous == previous_after(saved[..at])
      }
    }

    item = try item_for(row, previous)
    previous.advance_to(item)
    items.push(item)
  }

  items
}

spec fn previous_after(items: [Item]) -> Previous {
  last = items.last() else return Previous {}
  var previous = previous_after(items[..items.size - 1])
  previous.advance_to(last)
  previous
}

spec fn stand_for(rows: [Row], items: [Item]) -> Bool {
  rows.size == items.size
    and every i, row in rows { item_for(row, previous_after(items[..i])) == items[i] }
}

pub fn encode(saved: Survey) -> List<u8> {
  rows = rows_for(saved.items)
  body = bytes.encode(Contents {
    heading: saved.heading,
    folders: saved.folders,
    rows,
    file_names: saved.file_names,
  })

  concat([signature, body, crc.crc32(0, body).le_bytes()])
}

pub table Unreadable | message: Str {
  not_a_survey       | "it isn't a survey"
  damaged            | "the survey is damaged"
  unknown_layout     | "the survey was saved by another version of this program"
}

pub fn decode(file: [u8]) -> Survey {
  rest = file.strip_prefix(signature) else fail Unreadable.not_a_survey
  if rest.size < checksum_size { fail Unreadable.damaged }
  body = rest[..rest.size - checksum_size]
  if rest.le32(body.size) != crc.crc32(0, body) { fail Unreadable.damaged }
  contents = bytes.try_decode<Contents>(body) else fail Unreadable.unknown_layout
  items = items_for(contents.rows) else fail Unreadable.damaged
  Survey(contents.heading, contents.folders, items, contents.file_names) catch _ {
    fail Unreadable.damaged
  }
}

pub fn load(path: Path) -> Survey {
  // A file that's named by mistake may be larger than memory.
  var reader = io.reader(path)
  _ = reader.fill(signature.size)
  if not reader.buffered().starts_with(signature) { fail Unreadable.not_a_survey }
  decode(reader.read_all())
}

pub proof fn reads_back(saved: Survey) { claim decode(encode(saved)) == saved }
