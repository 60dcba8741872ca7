// The conversation with the player: a line comes in, and whole lines go out.
import ./command { Command }
import ./company { Count, Order, is_carried_out }
import ./corrections { correction }
import ./daybook
import ./game { Ending, Game, MonthResult }
import ./help
import ./order_answers
import ./order_book { StandingOrder, accounts_for, are_same_orders, company_after, is_needed_by }
import ./people { population }
import ./prose { dollars }
import ./report
import ./routes_page
import ./valley_map
import ./warnings

const too_early = "No month has been played yet. Type \"run\" to play one.\n"
const game_over = "The game is over. You can still look around, or type \"quit\".\n"

pub type Session {
  seed: Int,
  pub readonly game: Game,
  pub readonly orders: List<StandingOrder> = [],  // This month's, oldest first.
  pub readonly last_month: MonthResult? = none,
  pub readonly has_quit: Bool = false,
}
  claim accounts_for(@orders, @game.company)
  // With no orders standing since `run`, a trial has the report's network and the report's days.
  claim if @last_month is some(month) {
    identical(company_after(0, @orders, @game.company).network, month.network)
      and identical(month.days_on(month.network), month.days)
  }

pub fn Session.new(seed: Int) -> Session { Session { seed, game: Game.new(seed) } }

pub fn Session.welcome(self) -> Text {
  greeting = """
    THE VALLEY TELEPHONE COMPANY (seed {@seed})

    Six villages, {population} households, and not a yard of wire between them. You have a
    year to get the valley talking. People take a telephone when their friends have
    one that works.

    To begin, join each village to Coldwell, as in "wire Ashby Coldwell 2". Then
    type "route all all via Coldwell" and "run". Type "help" for the rest.
    """
  "{greeting}\n\n{valley_map.page(@game.company)}\n{@briefing()}"
}

pub fn Session.answer(edit self, line: Str) -> Text {
  parsed = command.parse(line) catch mistake { return correction(mistake) }
  if parsed is some(request) { @obey(request, line) } else { "" }
}

fn Session.obey(edit self, request: Command, line: Str) -> Text {
  claim match request {
    :order(order) => @follows_order(old self, order, line)
    :undo(number) => @follows_undo(old self, number)
    :run => @follows_run(old self)
    :orders | :report | :trial | :calls(_, _) | :routes | :map | :help => identical(self, old self)
    :quit => @has_quit
  }

  // Only `run` changes the company that's left once all the orders have been taken back.
  claim request is :run
    or identical(
      company_after(0, @orders, @game.company),
      company_after(0, old @orders, old @game.company),
    )

  match request {
    :order(order) => @give_order(order, line)
    :orders => order_answers.listing(@orders)
    :undo(number) => @undo(number)
    :run => @run_month()
    :report => report.page(@last_month else return too_early)
    :trial => @trial()
    :calls(kind, filters) => daybook.calls(@last_month else return too_early, kind, filters)
    :routes => routes_page.page(@game.company.network)
    :map => valley_map.page(@game.company) + "\n" + @briefing()
    :help => help.page()
    :quit => {
      @has_quit = true
      "Ringing off. Goodbye.\n"
    }
  }
}

// An order that's possible is carried out, paid for and can be taken back. Any other changes
// nothing at all.
spec fn Session.follows_order(self, before: Session, order: Order, line: Str) -> Bool {
  was = before.game.company
  if before.game.ending() is not none or not was.can_carry_out(order) {
    return identical(self, before)
  }

  is_carried_out(order, was.network, @game.company.network)
    and @game.company.cash == was.cash - was.price(order)
    and identical(@orders, before.orders + [StandingOrder { typed: line, order, before: was }])
    and @differs_only_in_orders(before)
}

spec fn Session.differs_only_in_orders(self, other: Session) -> Bool {
  @game.differs_only_in_company(other.game)
    and identical(self, Session { ..other, game: @game, orders: @orders })
}

fn Session.give_order(edit self, order: Order, line: Str) -> Text {
  claim @follows_order(old self, order, line)

  if @game.ending() is not none { return game_over }
  given = StandingOrder { typed: line, order, before: @game.company }
  @game.company.carry_out(order) catch reason { return order_answers.refusal(reason) }
  answer = order_answers.confirmation(given, @game.company)
  @orders.push(given)
  answer
}

// Just that order goes, and the later ones start from the company that it found. An order that
// stands is kept only if a later one needs it, and then nothing changes.
spec fn Session.follows_undo(self, before: Session, chosen: Count?) -> Bool {
  was = before.orders
  at = (chosen else was.size) - 1
  unwanted = was.get(at) else return identical(self, before)
  if @orders.size == was.size {
    return identical(self, before)
      and any later in at + 1..was.size { is_needed_by(was, at, later) }
  }

  @orders.size == was.size - 1
    and identical(@orders[..at], was[..at])
    and identical(company_after(at, @orders, @game.company), unwanted.before)
    and are_same_orders(@orders[at..], was[at + 1..])
    and @differs_only_in_orders(before)
}

fn Session.undo(edit self, chosen: Count?) -> Text {
  claim @follows_undo(old self, chosen)

  number: Int = chosen else @orders.size
  if number == 0 { return "There's no order this month to take back.\n" }
  if number > @orders.size {
    return "There's no order {number} this month. Type \"orders\" to see them.\n"
  }

  undone = order_book.take_back(edit @orders, edit @game.company, number - 1) catch dependent {
    return order_answers.undo_refusal(number, dependent)
  }

  order_answers.undo_confirmation(undone)
}

// The game changes as the month's report says, and nothing that has been used for a month can be
// taken back for a refund.
spec fn Session.follows_run(self, before: Session) -> Bool {
  if before.game.ending() is not none { return identical(self, before) }
  month = @last_month else return false
  @game.company.cash == before.game.company.cash + month.accounts.profit()
    and identical(@game.company.network, before.game.company.network)
    and month.changes.lead_from(before.game.community.subscribers, @game.community.subscribers)
    and @orders.is_empty()
}

fn Session.run_month(edit self) -> Text {
  claim @follows_run(old self)

  if @game.ending() is not none { return game_over }
  month = @game.play_month()
  @last_month = month
  @orders.clear()
  "\n{daybook.highlights(month)}\n{report.page(month)}\n{@briefing()}"
}

fn Session.trial(self) -> Text {
  // What's shown is last month, played on the network as it stands.
  claim before report.trial(played, tried, days) {
    @last_month is some(last)
      and identical(played, last)
      and identical(tried, @game.company.network)
      and identical(days, played.days_on(tried))
  }

  // With no orders since `run`, that's just what the report was made from.
  claim before report.trial(played, tried, days) {
    if @orders.is_empty() {
      identical(tried, played.network) and identical(days, played.days)
    }
  }

  month = @last_month else return too_early
  network = @game.company.network
  report.trial(month, network, month.days_on(network))
}

// What the coming month holds, or how the game ended.
fn Session.briefing(self) -> Text {
  subscribers = @game.community.subscribers.size
  firm = @game.company
  if @game.ending() is some(ending) { return closing(ending, subscribers, firm.cash) }

  forecast = @game.forecast()
  var text = "=== {forecast.month.title}: {subscribers} subscribers, {dollars(firm.cash)} ===\n"
  text += "The market will be at {forecast.market.title}, and {forecast.month.stir.title}"
    + " is brewing in {forecast.news.village.title}.\n"
  if firm.cash < 0 {
    text += "The bank will close the company if this month ends in debt too.\n"
  }

  text + warnings.about(firm.network) + "What are your orders?\n"
}

fn closing(ending: Ending, subscribers: Int, cash: Int) -> Text {
  standing = "{subscribers} of {population} households have a telephone, and the company has {dollars(cash)}."
  match ending {
    :bankrupt => "=== Bankrupt ===\n{standing}\nThe bank sells the poles for firewood.\n{game_over}"
    :year_over => "=== The year is out ===\n{standing}\n{verdict(subscribers)}\n{game_over}"
  }
}

table verdict(subscribers: Int) -> Str {
  0..100   => "The valley has decided that it's quicker to walk."
  100..180 => "The telephone is thought a fine thing, on days when nothing happens."
  180..240 => "A respectable concern. The postman has begun to look worried."
  240..275 => "Nobody can remember how they managed without it."
  else     => "There are no secrets left in the valley. They're putting up a statue of you."
}
