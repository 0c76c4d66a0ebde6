// Compares the whole tool with a plain list of messages, over generated sequences of commands.
import server/scenarios { move_clock, run_command, write_file }
import ./scene { history_paths, numbers_in, output_of, stored, unread, with_mailroom }

type Label = a | b | c
type Reader = ann | bo
type Verb = deliver | remind | collect

table Body   | text: Str {
  empty      | ""
  unfinished | "no newline"
  separator  | "\nFrom mailroom Mon Mar  1 09:00:00 2027\n\n"
  quoted     | ">From \r\n\u{0}"
}

type Step = post(Verb, Label, Body) | read(Reader) | compact | wait(hours: u8)
type Steps = List<Step> where it.size <= 30

data Posted { number: Int, verb: Verb, label: Label, bytes: List<u8> }
data Logged { day: Text, line: Text }

type Model {
  mailbox: List<Posted> = [],
  history: List<Posted> = [],
  seen: Set<(Reader, Int)> = Set(),
  log: List<Logged> = [],
}

fn Model.is_finished(self, posted: Posted) -> Bool {
  @mailbox.any(
    mark => mark.verb == :collect and mark.label == posted.label and mark.number >= posted.number
  )
}

fn Model.is_waiting(self, label: Label) -> Bool {
  @mailbox.any(posted => posted.label == label and not @is_finished(posted))
}

fn Model.post(edit self, verb: Verb, label: Label, body: Body) {
  is_waiting = @is_waiting(label)
  size_before = stored().size
  listed = output_of("list sales")
  name = if verb == :collect and body != :empty { body.name } else { "" }
  option = if name == "" { "" } else { "--by {name}" }
  outcome = run_command("{verb.name} sales {label.name} {option}", body.text)
  expect outcome.exit_code == if verb == :deliver or is_waiting { 0 } else { 3 }
  if outcome.exit_code != 0 { return }

  number = @mailbox.size + @history.size + 1
  @mailbox.push(Posted { number, verb, label, bytes: stored()[size_before..] })
  if verb != :collect { return }

  start = listed.lines().first_where(line => line.starts_with(label.name)) else panic("not listed")
  sent = stored()[size_before..].utf8_lossy().lines()[1].words().list()[4]
  ending = if name == "" { "" } else { " by {name}" }
  @log.push(Logged { day: sent[..10], line: "{start}, collected {sent[..19]}Z{ending}\n" })
}

fn Model.check_lookups(self) {
  for label in Label.all {
    messages = (@history + @mailbox).filter(posted => posted.label == label)
    outcome = run_command("trace sales {label.name}")
    expect outcome.exit_code == if messages.is_empty() { 3 } else { 0 }
    expect numbers_in(outcome.stdout) == messages.map(posted => posted.number).sorted()
    expect outcome.stdout.ends_with(" is waiting\n") == @is_waiting(label)
  }

  expect output_of("log sales") == @log.map(logged => logged.line).join("")
  for day in Set.of(@log.map(logged => logged.day)) {
    expect output_of("log sales --from {day} --to {day}")
      == @log.filter(logged => logged.day == day).map(logged => logged.line).join("")
  }
}

fn Model.read(edit self, reader: Reader) {
  unseen = @mailbox.map(posted => posted.number).filter(number => not @seen.has((reader, number)))
  expect unread(reader.name) == unseen
  for number in unseen { @seen.add((reader, number)) }
}

fn Model.compact(edit self) {
  retired = @mailbox.filter(posted => @is_finished(posted))
  @mailbox = @mailbox.filter(posted => not retired.has(posted))
  @history += retired
  report = output_of("compact sales")
  expect figures_in(report.lines()[0]) == figures_of(@mailbox)
  expect figures_in(report.lines()[1]) == figures_of(retired)

  is_emptied = @mailbox.is_empty() and not retired.is_empty()
  expect report.ends_with("\nemptied: sales.mbox\n") == is_emptied
  expect stored().is_empty() == @mailbox.is_empty()
}

fn figures_in(line: Str) -> List<Int> {
  line.words().filter_map(word => word.trim_prefix("(").replace(",", "").to_int())
}

fn figures_of(messages: [Posted]) -> List<Int> {
  counts: List<Int> = Verb.all.map(verb => messages.count(posted => posted.verb == verb))
  counts + [messages.sum(posted => posted.bytes.size)]
}

// A file's bytes, less the records that compactions add.
fn without_records(path: Str) -> List<u8> {
  var rest = stored(path), kept = List<u8>()
  while not rest.is_empty() {
    size = (rest.find_bytes("\nFrom ") else (rest.size - 1)) + 1
    if not rest[..size].contains(" compacted\n") { kept.extend(rest[..size]) }
    rest.remove_range(0, size)
  }

  kept
}

test "the files and the output agree with a plain list" (steps: Steps) with scenarios {
  opening: List<Step> = [:post(:deliver, :a, :separator), :post(:deliver, :b, :quoted)]
  closing: List<Step> = [:post(:collect, :a, :empty), :compact, :read(:ann)]
  emptying: List<Step> = Label.all.map(label => Step.post(:collect, label, :empty))
    + [:compact, :read(:ann), :post(:deliver, :a, :empty), :read(:ann), :read(:bo)]
  with_mailroom(() => {
    write_file("sales.mbox", "")
    var model = Model {}
    for step in opening + steps + closing + emptying {
      match step {
        :post(verb, label, body) => model.post(verb, label, body)
        :read(reader) => model.read(reader)
        :compact => {
          model.check_lookups()
          model.compact()
          model.check_lookups()
        }
        :wait(hours) => move_clock(1h * Int(hours))
      }

      expect without_records("sales.mbox") == model.mailbox.flat_map(posted => posted.bytes)
      expect history_paths().flat_map(path => without_records(path))
        == model.history.flat_map(posted => posted.bytes)
    }
  })
}
