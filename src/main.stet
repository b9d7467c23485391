// The command that drives the library. Only this module and its parts use files or the clock.
part command/discard, command/inputs

import cli
import io
import system
import time { Date }
import unix { FileControl }
import zone
import ./archive { Archive, Refused }
import ./event_log
import ./health
import ./mounts { Limit }
import ./policy { Policy }
import ./report

// Only a discard writes anything.
claim never uses files except [files.read, discard]

// Nothing is ever replaced, cut or written over, so no line that another program adds can be lost.
claim never uses files except [
  files.read,
  take_turn,
  FileControl.open_append,
  FileControl.append,
  io.File.sync,
  io.sync_parent,
]

// Says how safely each title of an archive is held.
data Options {
  policy: cli.File,  // the policy, in JSON
  log: cli.File,     // the log of copies, checks, failures and moves
  command: Command,
}

type Command =
  | status(When)                        // rank the endangered titles
  | plan(When)                          // list the checks and copies that they need
  | mounts(When, Mounts)                // say which media to read first
  | show(title: Text, When)             // list one title's copies
  | discard(targets: Targets, Discard)  // log a discard of copies or media, if they can be spared

data When {
  on: Date?,  // report as of this day, and not today
}

data Mounts {
  through: Date?,  // judge the titles on this day, and not the report's
  site: Text?,     // list only media that are now at this site
  limit: Limit?,   // stop after this many media
  free: Text?,     // prepare to discard this medium
}

type Targets = List<Text> where it.size > 0

data Discard {
  dry_run: Bool,  // only say whether it would be allowed
}

Options is cli.Cli {
  policy as "-p --policy FILE", log as "-l --log FILE", command as "COMMAND"
}

When is cli.Cli { on as "--on DATE" }

Mounts is cli.Cli {
  through as "--through DATE", site as "--site SITE", limit as "--limit N", free as "--free MEDIUM"
}

Discard is cli.Cli { dry_run as "-n --dry-run" }

// What a command has to say, and whether that is good news.
data Outcome { text: Text, is_ok: Bool }

fn run(options: Options) -> Outcome {
  claim before append(_, _, _) { options.command is :discard(_, how) and not how.dry_run }

  match options.command {
    :status(when) => {
      archive = read_archive(options, when)
      ranking = health.endangered(archive)
      Outcome { text: report.status(archive, ranking), is_ok: ranking.is_empty() }
    }
    :plan(when) => {
      archive = read_archive(options, when)
      ranking = health.endangered(archive)
      Outcome { text: report.plans(archive, ranking), is_ok: ranking.is_empty() }
    }
    :mounts(when, Mounts { through, site, limit, free }) => {
      archive = read_archive(options, when)
      answer = mounts.choose(archive, mounts.Request { through, site, limit, free })
      Outcome {
        text: report.media_to_read(archive, answer),
        is_ok: answer.forecast.short_without.is_empty(),
      }
    }
    :show(title, when) => {
      archive = read_archive(options, when)
      shortfall = archive.title(title).shortfall(archive.media, archive.today)
      Outcome { text: report.title(archive, title), is_ok: shortfall is none }
    }
    :discard(targets, how) => discard(options, targets, how.dry_run) catch Refused(refused) {
      Outcome { text: report.refusal(refused), is_ok: false }
    }
  }
}

fn complain(exit_code: u8, message: Str) -> u8 {
  io.report(exit_code, "archive-health: {system.unquoted_line(message)}")
}

fn main() -> u8 {
  options = cli.read<Options>("archive-health") catch e { return cli.report(e) }
  outcome = run(options) catch e { return complain(2, "{e}") }
  io.with_stdout(print => print(outcome.text)) catch e {
    return complain(3, "the output is incomplete: {e}")
  }

  if outcome.is_ok { 0 } else { 1 }
}
