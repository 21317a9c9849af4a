// Answers each line that the player types. This uses no ports, so a game depends only on its
// seed and its orders.
import ./commands { Command, Count, Unclear }
import ./findings
import ./game { Game }
import ./grid { Square }
import ./layout { CutOff }
import ./plan { Features }
import ./reports
import ./verdicts
import ./works { Item, Shortage }

pub type Session { game: Game, pub readonly has_quit: Bool = false }

pub fn Session.new(seed: u64) -> Session uses nothing { Session { game: Game(seed) } }

pub fn Session.opening(self) -> Text uses nothing { "{reports.welcome}\n\n{reports.today(@game)}" }

pub fn Session.prompt(self) -> Text uses nothing {
  if @game.is_over() { return "-- The five years are up --" }
  "-- {reports.date(@game.turn)} of {game.years} -- Shed: {reports.shed(@game)} --"
}

// The line's only word is quit, in either case.
pub spec fn is_quit_in_full(line: Str) -> Bool { line.lower_ascii().words().list() == ["quit"] }

pub fn Session.answer(edit self, line: Str) -> Text uses nothing {
  // Nothing is saved, so no slip of the hand may end the game.
  claim @has_quit == (old @has_quit or is_quit_in_full(line))
  claim if line.lower_ascii().words().list() == ["q"] { identical(self, old self) }

  @obey(commands.parse(line)) catch Unclear { message } { message }
}

fn Session.obey(edit self, command: Command) -> Text {
  // Looking changes nothing, and nor does any order after the competition.
  claim if command is not :rearrange(_, _) | :undo(_) | :next(_) or (old @game).is_over() {
    identical(@game, old @game)
  }

  claim if command is :survey(_, _) { identical(self, old self) }
  claim @has_quit == (old @has_quit or command is :quit)
  claim @game.turn
    == if command is :next(count) {
      min(old @game.turn + count, game.months)
    } else {
      old @game.turn
    }

  // An order that's allowed is done whole, and any other changes nothing.
  claim if command is :rearrange(squares, item) and not (old @game).is_over() {
    every wanted: Features {
      if works.is_as_ordered(old @game.park.layout.features, wanted, squares, item) {
        if (old @game).allows(wanted) {
          @game.park.layout.features == wanted
        } else {
          identical(@game, old @game)
        }
      }
    }
  }

  // So is an undo, and one of the whole park is always allowed.
  claim if command is :undo(squares) and not (old @game).is_over() {
    every wanted: Features {
      if works.is_put_back(
        old @game.park.layout.features,
        wanted,
        squares,
        (old @game).layout_as_month_began.features,
      ) {
        if (old @game).allows(wanted) {
          @game.park.layout.features == wanted
        } else {
          identical(@game, old @game)
        }
      }
    }
  }

  claim if command is :undo(squares) and not (old @game).is_over() {
    if every square in 0..grid.area { squares.has(square) } {
      @game.park.layout == (old @game).layout_as_month_began
    }
  }

  // Within a month only the layout changes, so putting that back leaves no trace of the work.
  claim if command is not :next(_) {
    @game.differs_only_in_layout(old @game)
      and @game.layout_as_month_began == (old @game).layout_as_month_began
  }

  match command {
    :rearrange(squares, item) => @rearrange(squares, item)
    :undo(squares) => @undo(squares)
    :next(count) => @pass_months(count)
    :map => reports.today(@game)
    :wet_map => reports.park_map(@game, :soaked)
    :paths(kind, period) => reports.paths(@game, kind, period)
    :follow(kind, number) => reports.follow(@game, kind, number)
    :survey(wetness, selection) => findings.report(@game, wetness, selection)
    :errands => reports.errand_list(@game)
    :judges => "{verdicts.verdict(@game)}\n\n{verdicts.criteria}"
    :help => reports.help
    :quit => {
      @has_quit = true
      "You hang up the keys."
    }
  }
}

fn Session.rearrange(edit self, squares: [Square], item: Item?) -> Text {
  if @game.is_over() { return verdicts.too_late }
  before = @game.park.layout.features
  @game.rearrange(squares, item) catch e {
    return match e {
      Shortage(short) => reports.shortage(short)
      CutOff(cut) => reports.cut_off(cut)
    }
  }

  reports.work_done(before, @game.park, squares)
}

fn Session.undo(edit self, squares: [Square]) -> Text {
  if @game.is_over() { return verdicts.too_late }
  before = @game.park.layout.features
  @game.undo(squares) catch e {
    return match e {
      Shortage(short) => reports.shortage(short)
      CutOff(cut) => reports.cut_off(cut)
    }
  }

  reports.work_undone(before, @game.park.layout.features)
}

fn Session.pass_months(edit self, count: Count) -> Text {
  claim @game.turn == min(old @game.turn + count, game.months)
  claim if (old @game).is_over() { identical(@game, old @game) }

  if @game.is_over() { return verdicts.too_late }
  var accounts = List<Text>()
  while accounts.size < count and not @game.is_over() {
    @game.pass_month()
    is_last = accounts.size + 1 == count or @game.is_over()
    accounts.push(reports.month_end(@game, has_map: is_last))
  }

  accounts.join("\n\n")
}
