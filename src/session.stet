// Answers each line that the player types. This uses no ports, so a game depends only on its
// seed and its orders.
import ./commands { Command, Count, Unclear }
import ./game { Game }
import ./grid { Square }
import ./layout { CutOff }
import ./replies/errand_report
import ./replies/instructions
import ./replies/judges_report
import ./replies/map_report
import ./replies/month_report
import ./replies/survey_report
import ./replies/timing
import ./replies/visitor_report
import ./replies/work_report
import ./works { Item, Job, Shortage }

pub type Session { pub readonly game: Game, pub readonly has_quit: Bool = false }

pub fn Session.new(seed: u64) -> Session uses nothing { Session { game: Game(seed) } }

pub fn Session.opening(self) -> Text uses nothing {
  "{instructions.welcome}\n\n{map_report.today(@game)}"
}

pub fn Session.prompt(self) -> Text uses nothing {
  if @game.is_over() { return "-- The five years are up --" }
  shed = Item.all.map(item => @game.in_shed(item).with_noun(item.one, item.many)).join(", ")
  "-- {timing.date(@game.turn)} of {game.years} -- Shed: {shed} --"
}

// The line's only word is quit, in either case.
pub spec fn is_quit_in_full(line: Str) -> Bool { line.lower_ascii().words().list() == ["quit"] }

pub fn Session.answer(edit self, line: Str) -> Text uses nothing {
  // Nothing is saved, so no slip of the hand may end the game.
  claim @has_quit == (old @has_quit or is_quit_in_full(line))
  claim if line.lower_ascii().words().list() == ["q"] { identical(self, old self) }

  @obey(commands.parse(line)) catch Unclear { message } { message }
}

fn Session.obey(edit self, command: Command) -> Text {
  claim @has_quit == (old @has_quit or command is :quit)

  // Looking changes nothing, and nor does any order after the competition.
  claim match command {
    _ if (old @game).is_over() => identical(@game, old @game)
    :work(job, squares) => @game.is_outcome_of(job, squares, old @game)
    :next(count) => @game.turn == min(old @game.turn + count, game.months)
    else => identical(@game, old @game)
  }

  match command {
    :work(job, squares) => @carry_out(job, squares)
    :next(count) => @pass_months(count)
    :map => map_report.today(@game)
    :wet_map => map_report.park_map(@game, :soaked)
    :paths(kind, period) => map_report.paths(@game, kind, period)
    :follow(kind, number) => visitor_report.follow(@game, kind, number)
    :survey(wetness, selection) => survey_report.report(@game, wetness, selection)
    :errands => errand_report.errand_list(@game)
    :judges => "{judges_report.verdict(@game)}\n\n{judges_report.criteria}"
    :help => instructions.help
    :quit => {
      @has_quit = true
      "You hang up the keys."
    }
  }
}

fn Session.carry_out(edit self, job: Job, squares: [Square]) -> Text {
  if @game.is_over() { return timing.too_late }
  before = @game.park.layout.features
  @game.carry_out(job, squares) catch e {
    return match e {
      Shortage(short) => work_report.shortage(short)
      CutOff(cut) => work_report.cut_off(cut)
    }
  }

  match job {
    :put(_) | :lift => work_report.done(before, @game.park, squares)
    :undo => work_report.undone(before, @game.park.layout.features)
  }
}

fn Session.pass_months(edit self, count: Count) -> Text {
  claim @game.turn == min(old @game.turn + count, game.months)
  claim if (old @game).is_over() { identical(@game, old @game) }

  if @game.is_over() { return timing.too_late }
  var accounts = List<Text>()
  while accounts.size < count and not @game.is_over() {
    @game.pass_month()
    is_last = accounts.size + 1 == count or @game.is_over()
    accounts.push(month_report.month_end(@game, has_map: is_last))
  }

  accounts.join("\n\n")
}
