// How paths, sizes and long lists are shown to a person.
import printf
import system
import ./obstruction { When }
import ./survey { Obstacle }

// A folder's path from the top of the tree, such as var/log/. The top itself is ./
pub fn path(names: [Text]) -> Text {
  if names.is_empty() { "./" } else { "{escaped(names.join("/"))}/" }
}

pub fn file_path(folder: [Text], name: Text) -> Text { escaped((folder + [name]).join("/")) }

// Paths are sorted by their bytes before any escaping. As text, the bytes that aren't UTF-8 would
// be out of their order. A folder's key ends with a slash, as its path does, and a file's doesn't.
pub fn folder_sort_key(names: [Text]) -> List<u8> {
  system.raw_name_bytes(if names.is_empty() { "./" } else { "{names.join("/")}/" })
}

pub fn file_sort_key(folder: [Text], name: Text) -> List<u8> {
  system.raw_name_bytes((folder + [name]).join("/"))
}

// Anyone can name a folder, so a name mustn't be able to forge a line or drive the terminal.
pub fn escaped(name: Str) -> Text {
  var shown = ""
  for c in name.chars {
    if c == '\\' {
      shown.add(`\\`)
    } else if c.is_unsafe_to_print() {
      for byte in system.raw_name_bytes("{c}") { shown.add("\\x{Int(byte).hex(2)}") }
    } else {
      shown.push_char(c)
    }
  }

  shown
}

// Undoes `escaped`. It's none if a backslash starts no escape.
pub fn unescaped(shown: Str) -> Text? {
  bytes = system.raw_name_bytes(shown)
  var name = List<u8>(), at = 0
  while at < bytes.size {
    (byte, length) = match bytes[at..] {
      ['\\', '\\', ..] => (bytes[at], 2)
      ['\\', 'x', _, _, ..] => (u8(try bytes[at + 2..at + 4].parse_digits(16)), 4)
      ['\\', ..] => return none
      else => (bytes[at], 1)
    }

    name.push(byte)
    at += length
  }

  system.decode_file_name(name)
}

pub fn obstructed_path(names: [Text], when: When, obstacle: Obstacle) -> Text {
  "{path(names)} ({when.name}: {obstacle.description})"
}

// Gives the first entries a row each, and sums up the rest in one, if that saves a row.
pub fn shortened<T, R: Copy>(
  entries: [T],
  max_lines: Size,
  row_for: fn(T) -> R,
  row_for_rest: fn([T]) -> R,
) -> List<R> {
  if entries.size <= max_lines + 1 { return entries.map(row_for) }
  entries[..max_lines].map(row_for) + [row_for_rest(entries[max_lines..])]
}

pub fn size(bytes: Int) -> Text { printf.format_size(bytes, :binary) }

expect path([]) == "./" and path(["var", "café"]) == "var/café/"
expect escaped("a\nb\\") == `a\x0ab\\`
expect escaped(system.decode_file_name([0x1b, 0xff])) == `\x1b\xff`
expect [`\`, `a\b`, `\x1`, `\xzz`, `\x+1`].all(shown => unescaped(shown) is none)

test "any name can be read back as it's shown" (bytes: List<u8>, text: Text) {
  name = system.decode_file_name(concat([bytes, each("", `\`, `\x41`, "\u{202e}"), text]))
  expect unescaped(escaped(name)) == name
}
