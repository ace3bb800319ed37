import system
import ./model { true_mounts, with_drawn_trees }
import ./outputs { inside_report, note_list, report_for, without_reasons }
import ./samples { Seed, tree }

fn listed_mounts(report: Str) -> List<Text> { note_list(report, "Mount points") else [] }

// Takes the paths of each survey's mount points.
fn mounts_in(written: Str, before: Str, after: Str, max_lines: Size = 9) -> Text {
  [was, now] = [before, after].map(paths => tree(paths.replace(",", " mount_point,")))
    else panic("there are two")
  without_reasons(listed_mounts(inside_report(written, was, now, max_lines)))
}

test "mount points are in byte order whenever they were ones, and a long list is cut" {
  (before, after) = ("a/c/, a/Z/, ab/,", "a/c-d/, a/Z/, b/,")
  expect mounts_in("a", before, after, each(2, 3)) == "a/Z/ still, a/c-d/ now, a/c/ before"
  expect mounts_in("a", before, after, 1) == "a/Z/ still, and 2 more"

  high = system.decode_file_name([0xff])
  expect mounts_in(".", "{high}/,", "é/,") == `é/ now, \xff/ before`
}

test "a mount point goes by its path, and one above the folder isn't listed" {
  renamed = inside_report(".", tree("a/ #1, a/m/ mount_point"), tree("b/ #1, b/m/ mount_point"))
  expect listed_mounts(renamed)
    == ["a/m/ (before: another file system)", "b/m/ (now: another file system)"]
  expect listed_mounts(inside_report("m/x", tree("m/x/"), tree("m/ mount_point"))).is_empty()
}

test "each mount point in a folder is named once, or counted in a line for the rest" (seed: Seed) {
  with_drawn_trees(seed, (before, after, max_lines) => {
    (was, now) = (before.survey(), after.survey())
    expect listed_mounts(report_for(was, now, max_lines)).is_empty()

    for view in [before, after] {
      for folder in view.folders.map(id => view.world.path(id)) {
        var lines = true_mounts(folder, before.mount_paths(), after.mount_paths())
        if lines.size > max_lines + 1 {
          lines = lines[..max_lines] + ["and {lines.size - max_lines} more"]
        }

        expect listed_mounts(inside_report(wording.path(folder), was, now, max_lines)) == lines
      }
    }
  })
}
