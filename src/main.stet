// patrol COMMAND FOLDER
//
// Walks scripted journeys through a site with a pool of test users. FOLDER holds patrol.json.
import cli
import io
import settings
import system
import ./config { Config }
import ./mistakes

// Walks scripted journeys through a site with a pool of test users.
type Command =
  | check(folder: cli.File)  // look for mistakes in FOLDER/patrol.json

Command is cli.Cli

fn Command.folder(self) -> Path {
  match self {
    :check(folder) => folder.path()
  }
}

fn load_config() -> Config {
  settings.load(() => settings.read_json<Config>("{cli.given<Command>().folder()}/patrol.json"))
}

fn main() -> u8 {
  _command = cli.read<Command>("patrol") catch e { return cli.report(e) }
  plan = load_config() catch e { return io.report(2, "patrol: {e}") }
  found = mistakes.find(plan)
  for mistake in found { _ = io.report(2, "patrol: {system.unquoted_line(mistake)}") }
  if not found.is_empty() { return 2 }

  Console.print(
    "{plan.journeys.size.with_noun("journey", "journeys")} and {plan.users.size.with_noun("user", "users")}, with no mistakes"
  )
  0
}
