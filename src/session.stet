// Answers each line that the player types. This uses no ports.
import ./commands { Command, Months, Unclear }
import ./game { Game }
import ./reports

pub type Session { game: Game, pub readonly has_quit: Bool = false }

pub fn Session.new(seed: u64) -> Session { Session { game: Game(seed) } }

pub fn Session.opening(self) -> Text { "{reports.welcome}\n\n{reports.today(@game)}" }

pub fn Session.prompt(self) -> Text {
  if @game.is_over() { return "-- The five years are up --" }
  "-- {reports.date(@game.turn)} of {game.years} --"
}

pub fn Session.answer(edit self, line: Str) -> Text {
  @obey(commands.parse(line)) catch Unclear { message } { message }
}

fn Session.obey(edit self, command: Command) -> Text {
  match command {
    :next(count) => @pass_months(count)
    :map => reports.today(@game)
    :wet_map => reports.park_map(@game, :soaked)
    :help => reports.help
    :quit => {
      @has_quit = true
      "You hang up the keys."
    }
  }
}

fn Session.pass_months(edit self, count: Months) -> Text {
  if @game.is_over() { return "The competition is over." }
  var lines = List<Text>()
  while lines.size < count and not @game.is_over() {
    @game.pass_month()
    lines.push(reports.last_month(@game))
  }

  "{lines.join("\n")}\n\n{reports.today(@game)}"
}
