// The command that drives the library. Only this module uses files or the clock.
import cli
import io
import system
import time { Date }
import unix { FileControl }
import zone
import ./archive { Archive, Refused }
import ./event_log
import ./health
import ./mounts { Limit }
import ./policy { Policy }
import ./report

// Only a discard writes anything.
claim never uses files except [files.read, discard]

// Nothing is ever replaced, cut or written over, so no line that another program adds can be lost.
claim never uses files except [
  files.read,
  take_turn,
  FileControl.open_append,
  FileControl.append,
  io.File.sync,
  io.sync_parent,
]

// Says how safely each title of an archive is held.
data Options {
  policy: cli.File,  // the policy, in JSON
  log: cli.File,     // the log of copies, checks, failures and moves
  command: Command,
}

type Command =
  | status(When)                        // rank the endangered titles
  | plan(When)                          // list the checks and copies that they need
  | mounts(When, Mounts)                // say which media to read first
  | show(title: Text, When)             // list one title's copies
  | discard(targets: Targets, Discard)  // log a discard of copies or media, if they can be spared

data When {
  on: Date?,  // report as of this day, and not today
}

data Mounts {
  through: Date?,  // judge the titles on this day, and not the report's
  site: Text?,     // list only media that are now at this site
  limit: Limit?,   // stop after this many media
  free: Text?,     // prepare to discard this medium
}

type Targets = List<Text> where it.size > 0

data Discard {
  dry_run: Bool,  // only say whether it would be allowed
}

Options is cli.Cli {
  policy as "-p --policy FILE", log as "-l --log FILE", command as "COMMAND"
}

When is cli.Cli { on as "--on DATE" }

Mounts is cli.Cli {
  through as "--through DATE", site as "--site SITE", limit as "--limit N", free as "--free MEDIUM"
}

Discard is cli.Cli { dry_run as "-n --dry-run" }

// What a command has to say, and whether that is good news.
data Outcome { text: Text, is_ok: Bool }

data BadPolicy { reason: Text }

BadPolicy is Shown {
  fn text(self) -> Text { "policy: {@reason}" }
}

type DiscardError = log_changed | policy_changed | not_saved(io.Error)

DiscardError is Shown {
  fn text(self) -> Text {
    match self {
      :log_changed => "the log changed meanwhile, so nothing was added to it: try again"
      :policy_changed => "the policy changed meanwhile, so nothing was added to the log: try again"
      :not_saved(cause) =>
        "{cause}: the discard isn't safely logged, but its line may be in the log"
    }
  }
}

// The archivist dates the log by the local calendar, so UTC could put today's lines in the future.
fn today() -> Date { zone.local(system.time_zone()).to_local(Clock.now()).date }

// A policy, and what it takes to notice a change to it.
data PolicyFile { policy: Policy, path: Path, text: Text, is_piped: Bool }

fn read_policy(file: cli.File) -> PolicyFile {
  path = file.path()
  is_piped = io.stat(path) is some(stat) and stat.kind is not :file
  text = io.read_text(path)
  policy = Policy.parse(text) catch e { fail BadPolicy { reason: "{e}" } }
  event_log.check_names(policy) catch e { fail BadPolicy { reason: "{e}" } }
  PolicyFile { policy, path, text, is_piped }
}

// This compares the text, since an edit may keep a file's size and time. A pipe can be read only
// once, so what came through it stands unless a file has taken its place.
fn PolicyFile.is_current(self) -> Bool {
  if io.stat(@path)?.kind == :file { io.read(@path) == @text.bytes } else { @is_piped }
}

fn log_text(path: Path, take bytes: List<u8>) -> Text {
  // A log that looks whole is just what the file holds.
  claim if succeeds and event_log.is_ended(result) { result == old bytes }

  // An unended line may stop inside a character. `replay` rejects it, and can say which line it is.
  unended = if bytes.find_last('\n') is some(end) { end + 1 } else { 0 }
  if bytes[unended..].utf8() is none {
    bytes.truncate(unended)
    bytes.extend("\u{fffd}")
  }

  bytes.into_text() else fail io.error(path, :not_utf8)
}

fn read_archive(options: Options, when: When) -> Archive {
  path = options.log.path()
  policy = read_policy(options.policy).policy
  event_log.replay(policy, log_text(path, io.read(path)), when.on else today())
}

// The decision and its line are made in one turn at the log, so that two runs can't each rely on
// the copy that the other is discarding.
fn discard(options: Options, names: Targets, is_dry_run: Bool) -> Outcome {
  claim if is_dry_run { take_turn never called and append never called }
  claim if succeeds and not is_dry_run { append returned _ }
  claim never uses files except [files.read, take_turn, append]

  // It decides in its turn, and the policy that it went by is afterward found to be current.
  claim before event_log.with_discard(_, _, _, _) { is_dry_run or take_turn returned _ }
  claim before append(_, _, _) { last PolicyFile.is_current returned true }
  claim if succeeds {
    after event_log.with_discard(policy, _, _, _) returned _ {
      last PolicyFile.is_current(checked) returned true and identical(checked.policy, policy)
    }
  }

  targets = names.map(name => event_log.parse_target(name))

  // The policy is first read before the turn, so that a slow pipe keeps no other discard waiting.
  var rules = read_policy(options.policy)
  path = options.log.path()
  file = if is_dry_run { io.open(path) } else { take_turn(path) }
  if not rules.is_current() { rules = read_policy(options.policy) }
  seen = file.stat()
  log = log_text(path, file.read_all())
  longer = event_log.with_discard(rules.policy, log, today(), targets) catch e {
    check_inputs(rules, path, seen)
    fail e
  }

  check_inputs(rules, path, seen)
  if is_dry_run {
    return Outcome { text: "Allowed, but not logged\n", is_ok: true }
  }

  append(path, seen, longer[log.size..])
  Outcome { text: "Allowed, and logged\n", is_ok: true }
}

// Opens the log, and keeps other discards waiting until it's closed.
fn take_turn(path: Path) -> io.File {
  claim never uses files except [files.read, io.open_to_write, io.File.lock]

  file = io.open_to_write(path, create: false)
  if file.stat().kind is not :file { fail file.error(:not_file) }
  file.lock()
  file
}

fn check_inputs(rules: PolicyFile, log: Path, seen: io.Stat) {
  if not rules.is_current() { fail DiscardError.policy_changed }
  check_unchanged(seen, io.stat(log))
}

// Other programs take no lock, so an answer only stands if the log is still as it was `seen`. A
// pipe has been read to its end, and can't grow.
fn check_unchanged(seen: io.Stat, now: io.Stat?) {
  if seen.kind is :file and now != seen { fail DiscardError.log_changed }
}

// Adds to the end of the log in one write, and waits until that's on disk. `io.append_lines` won't
// do, since it cuts the file back after a failure. Nor will an `io.Appender`: if another program
// adds a line just after ours, it fails without syncing, or saying whether ours was written.
fn append(path: Path, seen: io.Stat, addition: Str) {
  claim if succeeds { FileControl.append returned :done }
  claim if succeeds {
    after FileControl.append(_, _) returned _ { io.File.sync returned _ }
  }

  file = match FileControl.open_append(:path(path), 0o600) {
    :ok(handle) => io.File.of(handle, path.display())
    :failed(reason) => fail io.error(path, reason)
  }

  check_unchanged(seen, file.stat())
  {
    if FileControl.append(file.handle, addition) is :failed(reason) { fail file.error(reason) }
    file.sync()
    io.sync_parent(path)
  } catch e {
    fail DiscardError.not_saved(e)
  }
}

fn run(options: Options) -> Outcome {
  claim before append(_, _, _) { options.command is :discard(_, how) and not how.dry_run }

  match options.command {
    :status(when) => {
      archive = read_archive(options, when)
      ranking = health.endangered(archive)
      Outcome { text: report.status(archive, ranking), is_ok: ranking.is_empty() }
    }
    :plan(when) => {
      archive = read_archive(options, when)
      ranking = health.endangered(archive)
      Outcome { text: report.plans(archive, ranking), is_ok: ranking.is_empty() }
    }
    :mounts(when, Mounts { through, site, limit, free }) => {
      archive = read_archive(options, when)
      answer = mounts.choose(archive, mounts.Request { through, site, limit, free })
      Outcome {
        text: report.media_to_read(archive, answer),
        is_ok: answer.forecast.short_without.is_empty(),
      }
    }
    :show(title, when) => {
      archive = read_archive(options, when)
      shortfall = archive.title(title).shortfall(archive.media, archive.today)
      Outcome { text: report.title(archive, title), is_ok: shortfall is none }
    }
    :discard(targets, how) => discard(options, targets, how.dry_run) catch Refused(refused) {
      Outcome { text: report.refusal(refused), is_ok: false }
    }
  }
}

fn complain(exit_code: u8, message: Str) -> u8 {
  io.report(exit_code, "archive-health: {system.unquoted_line(message)}")
}

fn main() -> u8 {
  options = cli.read<Options>("archive-health") catch e { return cli.report(e) }
  outcome = run(options) catch e { return complain(2, "{e}") }
  io.with_stdout(print => print(outcome.text)) catch e {
    return complain(3, "the output is incomplete: {e}")
  }

  if outcome.is_ok { 0 } else { 1 }
}
