// Numbers and readers' places, over generated commands with damage in between. The proofs cover one
// command at a time, and not what a damaged message used to be.
import server/scenarios { run_command, write_file }
import ./scene {
  append_raw, edit_file, history_paths, numbers_in, output_of, run_all, stored, unread,
  with_mailroom,
}

type Label = a | b
type Reader = ann | bo

type Step =
  | deliver(Label)
  | collect(Label)
  | read(Reader)
  | compact
  | retire_unreadable
  | tear(size: u8)  // A delivery stops after this many bytes.
  | damage_last     // The last intact message gets a wrong checksum.
  | damage_first

type Steps = List<Step> where it.size <= 24

type Watch { highest: Int = 0, seen: Set<(Reader, Int)> = Set(), newcomers: Int = 0 }

fn Watch.post(edit self, command: Str) {
  outcome = run_command(command)
  if command.starts_with("collect") and outcome.exit_code == 3 { return }
  [number] = numbers_in(outcome.stdout) else panic("it wasn't acknowledged")
  expect number > @highest
  @highest = number
}

// Someone who has never read is shown all that's in the mailbox.
fn Watch.read(edit self, reader: Reader) {
  @newcomers += 1
  unseen = unread("new{@newcomers}").filter(number => not @seen.has((reader, number)))
  expect unread(reader.name) == unseen
  for number in unseen { @seen.add((reader, number)) }
}

fn damage(is_last: Bool) {
  var contents = stored()
  places = List.filled_by(contents.size, at => at).filter(at => contents[at..].starts_with("Date:"))
  at = (if is_last { places.last() } else { places.first() }) else return
  contents[at] = 'd'
  write_file("sales.mbox", contents)
}

fn check(steps: [Step]) {
  opening: List<Step> = [:deliver(:a), :deliver(:b), :collect(:b), :read(:ann)]
  closing: List<Step> = [:deliver(:a), :read(:ann), :read(:bo)]
  run_all(["deliver legal {"long".repeat(30)}"])  // This is the message that's torn.
  var watch = Watch {}
  for step in opening + steps + closing {
    match step {
      :deliver(label) => watch.post("deliver sales {label.name}")
      :collect(label) => watch.post("collect sales {label.name}")
      :read(reader) => watch.read(reader)
      :compact => run_all(["compact sales"])
      :retire_unreadable => run_all(["compact sales --retire-unreadable"])
      :tear(size) => append_raw(stored("legal.mbox")[..size])
      :damage_last => damage(is_last: true)
      :damage_first => damage(is_last: false)
    }
  }
}

test "through any damage, numbers rise and readers keep their places" (steps: Steps)
    with scenarios {
  with_mailroom(() => check(steps))
}

test "a number isn't used again when messages that skipped ahead are damaged" with scenarios {
  with_mailroom(() => check([
    :damage_last,
    :deliver(:b),
    :deliver(:a),
    :damage_last,
    :deliver(:a),
    :damage_last,
    :damage_last,
  ]))
}

test "once all damage is repaired, lookups show every message in order" (steps: Steps)
    with scenarios {
  with_mailroom(() => {
    opening: List<Step> = [:damage_last, :deliver(:b), :collect(:a), :compact]
    check(opening + steps)
    var headers = List<List<Text>>()
    for path in history_paths() + ["sales.mbox"] {
      edit_file(path, "date:", "Date:")
      for line in stored(path).utf8_lossy().lines() {
        if line.starts_with("X-Mailroom: ") { headers.push(line.words().map(word => Text(word))) }
      }
    }

    for label in Label.all {
      about = headers.filter(words => words.get(6) == label.name)
      expect numbers_in(output_of("trace sales {label.name}"))
        == about.filter_map(words => words[3].to_int()).sorted()
    }

    marks = headers.filter(words => words.get(5) == "collected")
    expect output_of("log sales").lines().map(line => Text(line.cut(' ').0))
      == marks.sorted_by(words => words[3].pad_start(9)).map(words => words[6])
  })
}
