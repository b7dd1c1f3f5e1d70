// Every lot that the user may see, however old, a page at a time.
import fields
import text_search
import extra/data_table { Query, ServerPage }
import server/backend { Now, User }
import ../share/spell { used_minutes }
import ../share/standing { Standing }
import ./access
import ./lot { Lot }
import ./state { State }

// `used` and `left` are in minutes.
pub data Line {
  code: Text,
  goods: Text,
  load: Text,
  is_sample: Bool,
  registered: Moment,
  standing: Standing,
  used: Size,
  left: Int,
}

pub Line is fields.Fields

export query page(user: User, db: State, now: Now, query: Query) -> ServerPage<Line> {
  (words, standings) = (query.search_words(), query.filter_values("standing"))
  var lines = List<Line>()
  for row in db.lots.all() {
    saved = access.open(user, row.value()) else continue
    line = line_for(row.key(), saved, now)
    if line.has_words(words) and (standings.is_empty() or standings.has(line.standing.name)) {
      lines.push(line)
    }
  }

  sort(edit lines, query.order("-registered"))
  query.page_of(lines)
}

fn line_for(code: Str, saved: Lot, now: Moment) -> Line {
  used = used_minutes(saved.counted_spells(), now)
  Line {
    code,
    goods: saved.product.name,
    load: saved.load,
    is_sample: saved.is_sample,
    registered: saved.history[0].at,
    standing: saved.standing(),
    used,
    left: saved.product.allowance - used,
  }
}

fn Line.has_words(self, words: [Text]) -> Bool {
  words.all(word => text_search.contains("{@code} {@goods} {@load}", word))
}

fn sort(edit lines: List<Line>, order: data_table.Sort) {
  match order.field {
    "code" => lines.sort_by(line => line.code[..])
    "goods" => lines.sort_by(line => text_search.fold(line.goods))
    "standing" => lines.sort_by(line => Int(line.standing))
    "used" => lines.sort_by(line => line.used)
    "left" => lines.sort_by(line => line.left)
    else => lines.sort_by(line => line.registered)
  }

  if order.is_descending { lines.reverse() }
}
