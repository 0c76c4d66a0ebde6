// A copy of the latest compaction's record, beside the mailbox.
//
// It keeps the last number outside both the mailbox, which may be emptied, and the history folder,
// which may be archived. A compaction stages the next one, and publishes it just before its swap.
import io
import ./copying { add_record }
import ./mailbox { Mailbox }
import ./message

// `read` fails if the file is out of reach. That case is for a caller that goes on without it.
pub type Saved = intact(number: Size) | missing | damaged | out_of_reach(io.Error)

pub fn path(box: Mailbox) -> Text { ".{box.department}.last" }

fn staged_path(box: Mailbox) -> Text { ".{box.department}.next" }

pub fn exists(box: Mailbox) -> Bool { box.room.exists(path(box)) }

pub fn read(box: Mailbox) -> Saved {
  bytes = box.room.read(path(box)) catch io.Error { reason: :missing, .. } { return :missing }
  record = message.decode(bytes) else return :damaged
  :intact(record.header.number)
}

pub fn stage(box: Mailbox, through: Size, history_path: Str) -> io.File {
  claim never uses files except [discard_staged, io.Folder.create_new, add_record, io.File.sync]
  claim before io.Folder.create_new(_, name, _, _, _) { name == staged_path(box) }
  claim if succeeds {
    (any io.Folder.create_new(_, _, _, _, _) returned file { identical(file, result) })
      and add_record(result, through) returned _
      and after add_record(_, _, _) returned _ { io.File.sync(result) returned _ }
  }

  discard_staged(box)
  file = box.room.create_new(staged_path(box), replacing: box.path())
  add_record(file, through, history_path)
  file.sync()
  file
}

pub fn publish(box: Mailbox) {
  claim never uses files except [Mailbox.rename_in_room]
  claim before Mailbox.rename_in_room(target, from, to) {
    identical(target, box) and from == staged_path(box) and to == path(box)
  }

  claim if succeeds { Mailbox.rename_in_room returned _ }

  box.rename_in_room(staged_path(box), path(box))
}

pub fn discard_staged(box: Mailbox) {
  claim never uses files except [io.Folder.remove]
  claim before io.Folder.remove(_, name, _) { name == staged_path(box) }

  box.room.remove(staged_path(box), durable: false)
}
