// Runs the real main on a simulated machine. The tests in command/ share these files and helpers.
import json
import server/scenarios { CommandResult, read_file, run_command, write_file }

pub const example_policy: [u8] = embed "../example/policy.json"
pub const example_log: [u8] = embed "../example/log.txt"
pub const files = "-p policy.json -l log.txt"

pub const one_copy_policy = `{"sites": ["london", "leeds"], "check_every_days": {"tape": 36500},`
  + ` "classes": {"news": {"copies": 1}}}`

pub const two_site_policy =
  `{"sites": ["london", "leeds"], "check_every_days": {"disk": 30, "tape": 365},`
    + ` "classes": {"news": {"copies": 2, "sites": 2}}}`

pub const four_class_policy = `{"sites": ["london", "leeds", "vault"],`
  + ` "check_every_days": {"disk": 90, "tape": 730},`
  + ` "classes": {"master": {"copies": 3, "sites": 2, "required_sites": ["vault"]},`
  + ` "news": {"copies": 2, "sites": 2}, "clip": {"copies": 1},`
  + ` "deposit": {"copies": 1, "required_sites": ["vault"]}}}`

pub const yearly_tape_policy = four_class_policy.replace(`"tape": 730`, `"tape": 365`)
const lasting_tape_policy = four_class_policy.replace(`"tape": 730`, `"tape": 36500`)

// The machine has these two files, and its date is 2027-01-08.
pub fn with_files(policy: [u8], log: [u8], scene: fn()) {
  scenarios.run(main, autostart: false, files: [("policy.json", policy), ("log.txt", log)], () => {
    scenarios.move_clock(Date { year: 2027, month: 1, day: 8 }.start_of_day() + 12h - Clock.now())
    scene()
  })
}

pub fn with_example(scene: fn()) { with_files(example_policy, example_log, scene) }

pub fn tool(arguments: Str) -> CommandResult { run_command("{files} {arguments}") }

pub fn saved_log() -> Text { read_file("log.txt") else panic("there's a log") }

// Adds to the log as another program would, with no lock.
fn add_to_log(line: Str) { write_file("log.txt", "{saved_log()}{line}") }

pub fn error(message: Str) -> CommandResult {
  CommandResult { exit_code: 2, stderr: "archive-health: {message}\n" }
}

// A log in which storm came in on the first of these tapes, and was migrated to each of the others.
pub fn storm_on(tapes: [Str]) -> Text {
  var log = "2020-01-01 title storm news\n"
  for tape in tapes { log += "2020-01-01 medium {tape} tape at london\n" }
  log += "2020-01-01 ingested storm to {tapes[0]}\n"
  for tape in tapes[1..] { log += "2020-01-02 migrated {tapes[0]} to {tape}\n" }
  log
}

pub const storm_and_derby = """
  2020-01-01 title storm news
  2020-01-01 title derby news
  2020-01-01 medium A tape at london
  2020-01-01 medium B tape at leeds
  2020-01-01 ingested storm to A
  2020-01-01 ingested derby to A
  2020-01-02 migrated A to B

  """

const storm_at_three_sites = """
  2020-01-01 title storm news
  2020-01-01 medium A tape at london
  2020-01-01 medium B tape at leeds
  2020-01-01 medium V tape at vault
  2020-01-01 ingested storm to A
  2020-01-01 migrated A to B
  2020-01-01 migrated A to V

  """

const logged = CommandResult { stdout: "Allowed, and logged\n" }
const not_logged = CommandResult { stdout: "Allowed, but not logged\n" }

pub const storm_refused = CommandResult {
  exit_code: 1,
  stdout: "Refused: 1 title would fall short\n  storm would lack 1 copy, 1 site\n",
}

test "bad input exits with 2" with scenarios {
  with_example(() => {
    expect tool("show mars") == error("there is no title called mars")
    expect tool("status --on 2020-01-01")
      == error("line 15: 2020-02-10 is in the future, as of 2020-01-01")
    expect run_command("-p policy.json -l x status") == error(`"x": no such file or folder`)
    expect run_command("-p log.txt -l log.txt status")
      == error("policy: must be JSON, but has a syntax error at byte 0")
  })
}

test "every command gives its counts in plain digits, however large they are" with scenarios {
  var log = "2020-01-01 medium A tape at s0\n"
  for n in 0..1000 {
    log += "2020-01-01 title v{n} news\n2020-01-01 ingested v{n} to A\n"
  }

  sites = json.encode(List.filled_by(1002, n => "s{n}"))
  policy = `{"sites": SITES, "check_every_days": {"tape": 30},`.replace("SITES", sites)
    + ` "classes": {"news": {"copies": 1000002, "sites": LEAST}}}`
  (command, least, counts) = each(
    ("status", 1002, "1000 of 1000 titles"),
    ("plan", 1, "1000001 more media"),
    ("mounts", 1002, "lack 1000001 copies, 1001 sites"),
    ("show v0", 1002, "lacks 1000002 copies, 1002 sites"),
    ("discard A", 1002, "Refused: 1000 titles"),
  )
  with_files(policy.replace("LEAST", "{least}"), log, () => {
    stdout = tool(command).stdout
    expect stdout.count(",") == stdout.count(", ")
    expect stdout.contains(counts)
  })
}
