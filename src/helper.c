// The C side of helper.stet.
// cc: -D_GNU_SOURCE
#include "stet.h"
#include <fcntl.h>
#include <limits.h>
#include <stdlib.h>
#include <string.h>
#include <sys/stat.h>
#include <sys/sysmacros.h>
#include <unistd.h>

// Goes down a name at a time, so that no link is followed and the path can be of any length.
static bool examine(Bytes top, Bytes below, unsigned wanted, struct statx *found) {
  bool result = false;
  const char *rest = (const char *)below.data, *end = rest + below.size;
  char *top_path = strndup((const char *)top.data, top.size);
  int folder = top_path ? open(top_path, O_PATH | O_DIRECTORY) : -1;
  free(top_path);

  while (folder >= 0) {
    const char *slash = memchr(rest, '/', end - rest);
    size_t size = (slash ? slash : end) - rest;
    if (size > NAME_MAX) break;

    char name[NAME_MAX + 1];
    memcpy(name, rest, size);
    name[size] = '\0';
    if (!slash) {
      result = statx(folder, name, AT_SYMLINK_NOFOLLOW | AT_NO_AUTOMOUNT, wanted, found) == 0
        && (found->stx_mask & wanted) == wanted;
      break;
    }

    int inner = openat(folder, name, O_PATH | O_DIRECTORY | O_NOFOLLOW);
    close(folder);
    folder = inner;
    rest = slash + 1;
  }

  if (folder >= 0) close(folder);
  return result;
}

static BirthOrNone helper_birth_of(Text grant, Bytes top, Bytes below) {
  (void)grant;
  struct statx found;
  if (!examine(top, below, STATX_INO | STATX_BTIME, &found)) return (BirthOrNone){.is_some = false};

  Birth birth = {
    .device = (int64_t)makedev(found.stx_dev_major, found.stx_dev_minor),
    .inode = (int64_t)found.stx_ino,
    .seconds = found.stx_btime.tv_sec,
    .subsecond_nanos = found.stx_btime.tv_nsec,
  };
  return (BirthOrNone){.is_some = true, .value = birth};
}

static bool helper_is_mounted(Text grant, Bytes top, Bytes below) {
  (void)grant;
  struct statx found;
  return examine(top, below, 0, &found) && (found.stx_attributes & STATX_ATTR_MOUNT_ROOT);
}
