// Reads the policy, the log and today's date.
part of main

data BadPolicy { reason: Text }

BadPolicy is Shown {
  fn text(self) -> Text { "policy: {@reason}" }
}

// The archivist dates the log by the local calendar, so UTC could put today's lines in the future.
fn today() -> Date { zone.local(system.time_zone()).to_local(Clock.now()).date }

// A policy, and what it takes to notice a change to it.
data PolicyFile { policy: Policy, path: Path, text: Text, is_piped: Bool }

fn read_policy(file: cli.File) -> PolicyFile {
  path = file.path()
  is_piped = io.stat(path) is some(stat) and stat.kind is not :file
  text = io.read_text(path)
  policy = Policy.parse(text) catch e { fail BadPolicy { reason: "{e}" } }
  event_log.check_names(policy) catch e { fail BadPolicy { reason: "{e}" } }
  PolicyFile { policy, path, text, is_piped }
}

// This compares the text, since an edit may keep a file's size and time. A pipe can be read only
// once, so what came through it stands unless a file has taken its place.
fn PolicyFile.is_current(self) -> Bool {
  if io.stat(@path)?.kind == :file { io.read(@path) == @text.bytes } else { @is_piped }
}

fn read_archive(options: Options, when: When) -> Archive {
  path = options.log.path()
  policy = read_policy(options.policy).policy
  event_log.replay(policy, io.read(path), when.on else today()) catch event_log.NotUtf8(_) {
    fail io.error(path, :not_utf8)
  }
}
