// Checks generated `route` commands against a plain table of lists. It's a model, so it must not
// call the code that reads or carries out those commands.
import ../helpers { calls_as_listed, route_of }
import ../route { Route }
import ../session { Session }
import ../valley { Village }

type Separator = word | comma | both

// `none` stands for "all".
data Rerouting { from: Village?, to: Village?, ways: List<List<Village>>, separator: Separator }

fn Rerouting.alternatives(self) -> List<Text> {
  without_loops =
    @ways.map(via => Set.of(via.first_items(3)).keys().map(stop => stop.initial).join(""))
  Set.of(without_loops.filter(via => not via.is_empty())).keys()
}

fn Rerouting.line(self) -> Text {
  ends = "{@from?.title else "all"} {@to?.initial else "ALL"}"
  spaced = @alternatives().map(via => via.char_list().map(letter => "{letter}").join(" "))
  if spaced.is_empty() { return "route {ends} none" }
  "route {ends} via " + spaced.join([" or ", ",", ", or "][Int(@separator)])
}

fn avoids(via: Str, from: Village, to: Village) -> Bool {
  not via.contains(from.initial) and not via.contains(to.initial)
}

test "operators get the alternatives last typed, in order, and no list goes unannounced" (
  commands: List<Rerouting>,
) {
  pairs = Village.all.flat_map(from => Village.all.map(to => (from, to)))
  var session = Session.new(1), model = Map<(Village, Village), List<Route>>()
  for typed in commands {
    reply = session.answer(typed.line())
    had_alternatives = model.keys().filter(ends => not model[ends].is_empty())
    alternatives = typed.alternatives()
    covered = pairs.filter(((from, to)) => {
      from != to and (typed.from else from) == from and (typed.to else to) == to
    })

    if alternatives.all(via => covered.any(((from, to)) => avoids(via, from, to))) {
      for (from, to) in covered {
        model[(from, to)] = alternatives
          .filter(via => avoids(via, from, to))
          .map(via => route_of("{from.initial}{via}{to.initial}"))
      }
    }

    for (from, to) in pairs {
      expect session.game.company.network.routes(from, to)[1..] == (model.get((from, to)) else [])
    }

    // Only someone who types "none" means to empty a list.
    emptied = had_alternatives.filter(ends => model[ends].is_empty())
    (_, warning) = reply.lines().join(" ").cut_text("That leaves no alternatives for calls from ")
    if emptied.is_empty() or alternatives.is_empty() {
      expect warning is none
    } else {
      expect warning == "{calls_as_listed(emptied)}."
    }
  }
}
