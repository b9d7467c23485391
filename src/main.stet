// The command that drives the library. Only this module uses files or the clock.
import cli
import io
import system
import time { Date }
import unix { FileControl }
import zone
import ./archive { Archive, Refused }
import ./event_log
import ./health
import ./policy { Policy }
import ./report

// Only a discard writes anything.
claim never uses files except [files.read, discard]

// Nothing is ever replaced, cut or written over, so no line that another program adds can be lost.
claim never uses files except [
  files.read,
  FileControl.open_append,
  FileControl.append,
  io.File.lock,
  io.File.sync,
  io.sync_parent,
]

// Says how safely each title of an archive is held.
data Options {
  policy: cli.File,  // the policy, in JSON
  log: cli.File,     // the log of copies, checks, failures and moves
  command: Command,
}

type Command =
  | status(When)                        // rank the endangered titles
  | plan(When)                          // list the checks and copies that they need
  | show(title: Text, When)             // list one title's copies
  | discard(targets: Targets, Discard)  // log a discard of copies or media, if they can be spared

data When {
  on: Date?,  // report as of this day, and not today
}

type Targets = List<Text> where it.size > 0

data Discard {
  dry_run: Bool,  // only say whether it would be allowed
}

Options is cli.Cli {
  policy as "-p --policy FILE", log as "-l --log FILE", command as "COMMAND"
}

When is cli.Cli { on as "--on DATE" }
Discard is cli.Cli { dry_run as "-n --dry-run" }

// What a command has to say, and whether that is good news.
data Outcome { text: Text, is_ok: Bool }

data BadPolicy { reason: Text }

BadPolicy is Shown {
  fn text(self) -> Text { "policy: {@reason}" }
}

// The archivist dates the log by the local calendar, so UTC could put today's lines in the future.
fn today() -> Date { zone.local(system.time_zone()).to_local(Clock.now()).date }

fn read_policy(file: cli.File) -> Policy {
  text = io.read_text(file.path())
  policy = Policy.parse(text) catch e { fail BadPolicy { reason: "{e}" } }
  event_log.check_names(policy) catch e { fail BadPolicy { reason: "{e}" } }
  policy
}

fn log_text(path: Path, take bytes: List<u8>) -> Text {
  // A discard may be cut inside a character. `replay` rejects it, and can say which line it is.
  if event_log.is_cut_short(bytes) { bytes.truncate(bytes.trim_partial_char().size) }
  bytes.into_text() else fail io.error(path, :not_utf8)
}

fn read_archive(options: Options, when: When) -> Archive {
  path = options.log.path()
  event_log.replay(read_policy(options.policy), log_text(path, io.read(path)), when.on else today())
}

// The decision and its line are made in one turn at the log, so that two runs can't each rely on
// the copy that the other is discarding.
fn discard(options: Options, names: Targets, is_dry_run: Bool) -> Outcome {
  claim if is_dry_run { io.update never called }
  claim never uses files except [files.read, io.update]

  targets = names.map(name => event_log.parse_target(name))
  policy = read_policy(options.policy)
  path = options.log.path()
  date = today()
  if is_dry_run {
    _ = event_log.with_discard(policy, log_text(path, io.read(path)), date, targets)
    return Outcome { text: "Allowed, but not logged\n", is_ok: true }
  }

  io.update(path, contents => {
    bytes = contents else fail io.error(path, :missing)
    event_log.with_discard(policy, log_text(path, bytes), date, targets).into_bytes()
  })

  Outcome { text: "Allowed, and logged\n", is_ok: true }
}

fn run(options: Options) -> Outcome {
  claim before io.update(_) { options.command is :discard(_, how) and not how.dry_run }

  match options.command {
    :status(when) => {
      archive = read_archive(options, when)
      ranking = health.endangered(archive)
      Outcome { text: report.status(archive, ranking), is_ok: ranking.is_empty() }
    }
    :plan(when) => {
      archive = read_archive(options, when)
      ranking = health.endangered(archive)
      Outcome { text: report.plans(archive, ranking), is_ok: ranking.is_empty() }
    }
    :show(title, when) => {
      archive = read_archive(options, when)
      shortfall = archive.title(title).shortfall(archive.media, archive.today)
      Outcome { text: report.title(archive, title), is_ok: shortfall is none }
    }
    :discard(targets, how) => discard(options, targets, how.dry_run) catch Refused(refused) {
      Outcome { text: report.refusal(refused), is_ok: false }
    }
  }
}

fn complain(exit_code: u8, message: Str) -> u8 {
  io.report(exit_code, "archive-health: {system.unquoted_line(message)}")
}

fn main() -> u8 {
  options = cli.read<Options>("archive-health") catch e { return cli.report(e) }
  outcome = run(options) catch e { return complain(2, "{e}") }
  io.with_stdout(print => print(outcome.text)) catch e {
    return complain(3, "the output is incomplete: {e}")
  }

  if outcome.is_ok { 0 } else { 1 }
}
