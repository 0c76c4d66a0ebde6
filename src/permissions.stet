// Gives a compaction's new files the mailbox's group and mode.
//
// `create_new` copies them where it can. But it narrows the mode if this user can't keep the group,
// it leaves out the setuid, setgid and sticky bits, and it can't know of a later chmod.
import file_details
import io
import system { FsError }

pub type Group = Int where 0 <= it < 0xffff_ffff
pub type Mode = Int where 0 <= it <= 0o7777
pub data Permissions { group: Group, mode: Mode }

// A new file couldn't be given what the mailbox at `path` has.
pub data NotKept { path: Text, wanted: Permissions, reason: FsError }

pub NotKept is Shown {
  fn text(self) -> LogLine {
    (group, mode) = (@wanted.group, @wanted.mode.to_radix(8))
    "{@path}: can't give new files its group ({group}) and mode ({mode}): {@reason}"
  }
}

// If the file has to be changed, it's synced too.
pub fn give(file: io.File, mailbox: io.File) {
  claim never uses files except [
    files.read,
    file_details.copy_permissions,
    file_details.set_metadata,
    io.File.sync,
  ]

  // The mailbox's own are left alone.
  claim before file_details.copy_permissions<io.File, io.File>(_, changed, _) {
    identical(changed, file)
  }

  claim before file_details.set_metadata<io.File>(changed, _, _, _, _, _, _) {
    identical(changed, file)
  }

  wanted = permissions_of(mailbox)
  if permissions_of(file) == wanted { return }

  {
    // The ACL comes first, since without it the same mode could let in more people.
    _ = file_details.copy_permissions(mailbox, file)
    file_details.set_metadata(file, mode: wanted.mode, group: wanted.group)
  } catch e {
    fail NotKept { path: mailbox.name, wanted, reason: e.reason }
  }

  // Some disks report no error for a change that they ignore.
  if permissions_of(file) != wanted {
    fail NotKept { path: mailbox.name, wanted, reason: :unsupported }
  }

  file.sync()
}

fn permissions_of(file: io.File) -> Permissions {
  found = file_details.metadata_of(file)
  Permissions {
    group: Group.of(found.group) else panic("Linux has no such group"),
    mode: Mode.of(found.mode) else panic("a mode has 12 bits"),
  }
}

pub spec fn were_seen_to_match(file: io.File, mailbox: io.File) -> Bool {
  any file_details.metadata_of<io.File>(one) returned found {
    identical(one, file) and any file_details.metadata_of<io.File>(other) returned wanted {
      identical(other, mailbox) and found.group == wanted.group and found.mode == wanted.mode
    }
  }
}
