// Reads a founder's file. Each line is a keyword, perhaps a name, a colon and some values.
import ./amounts
import ./grid { Grid, Range }
import ./terms { Agreement, Basis, BasisPoints, Ceiling, Company, Dollars, Holder, Role }
import ./terms { LaterRound, Name, Offer, OwnLine, max_todays_shares, total_held }

pub data Terms { company: Company, grid: Grid }

pub data Mistake { message: Text, line: Int? = none }

// No real company is nearly all ungranted pool, and a sweep of one could take minutes.
const max_pool_percent = 90

const max_later_rounds = 5

pub fn parse(text: Str) -> Terms {
  claim if succeeds { result.company.has_plausible_pool() }

  var draft = Draft {}
  for at, line in with_plain_endings(text.trim_prefix("\u{feff}")).lines() {
    content = without_comment(line).trim()
    if content.is_empty() { continue }
    draft.add(content) catch found { fail Mistake { ..found, line: at + 1 } }
  }

  draft.finish()
}

// Pasted text may end its lines in any of these ways. CR LF is first, so that it counts only once.
const other_endings: List<Text> = ["\r\n", "\r", "\u{b}", "\u{c}", "\u{85}", "\u{2028}", "\u{2029}"]

fn with_plain_endings(take text: Text) -> Text {
  for ending in other_endings { text = text.replace(ending, "\n") }
  text
}

fn without_comment(line: Str) -> Str { line.cut('#').0 }

type Draft {
  names: Set<Text> = Set(),
  holders: List<Holder> = [],
  agreements: List<Agreement> = [],
  later: List<LaterRound> = [],
  pool: Int? = none,
  pool_target: BasisPoints? = none,
  control_above: BasisPoints? = none,
  valuations: Range? = none,
  raises: Range? = none,
}

fn Draft.add(edit self, line: Str) {
  (label, some(rest)) = line.cut(':') else fail mistake("expected a colon, as in `pool: 500k`")
  (keyword, name) = label.trim().replace("\t", " ").cut(' ')
  value = rest.trim()
  if Role.from_name(keyword) is some(role) {
    @holders.push(Holder { name: @new_name(name), role, shares: shares(value, at_least: 1) })
  } else if keyword == "agreement" {
    @agreements.push(agreement(@new_deal_name(:agreement, name), value.words().list()))
  } else if keyword == "later" {
    if @later.size == max_later_rounds {
      fail mistake("there can't be more than {max_later_rounds} `later` lines")
    }

    @later.push(later_round(@new_deal_name(:later_round, name), value.words().list()))
  } else {
    @add_setting(label.trim(), value)
  }
}

fn Draft.new_name(edit self, given: Str?) -> Name {
  name = given?.trim() else fail mistake("expected a name before the colon")
  if OwnLine.named(name) is some(line) { fail reserved(name, line) }
  if @names.has(name) { fail mistake("the name `{name}` is used twice") }
  @names.add(name)
  name
}

type DealKind = agreement | later_round

// A colon that comes too late makes some of a deal's terms part of its name, and what's left of the
// line may still make sense. These are the two signs of that.
fn Draft.new_deal_name(edit self, deal: DealKind, given: Str?) -> Name {
  name = @new_name(given)
  if name.has('$') or name.has('%') {
    fail mistake("terms go after the colon, so this name can't contain `$` or `%`")
  }

  // Otherwise the ceiling in `agreement Angel 500k ceiling: $6M` would be taken for the amount.
  if deal is :agreement and name.words().last() is some("ceiling" | "pre-money-ceiling") {
    fail mistake("expected the colon before the amount, as in `agreement Bo: $500k ceiling $6M`")
  }

  name
}

fn Draft.add_setting(edit self, keyword: Str, value: Str) {
  match keyword {
    "pool" => set_once(edit @pool, shares(value, at_least: 0), keyword)
    "pool-target" => set_once(edit @pool_target, percent(value), keyword)
    "control" => set_once(edit @control_above, percent(value), keyword)
    "valuation" => set_once(edit @valuations, range(value.words().list()), keyword)
    "raise" => set_once(edit @raises, range(value.words().list()), keyword)
    else => fail mistake(
      "`{keyword}` isn't team, investor, nonvoting, agreement, pool, pool-target, control, "
        + "valuation, raise or later"
    )
  }
}

fn Draft.finish(take self) -> Terms {
  if not @holders.any(holder => holder.role is :team) { fail mistake("there's no `team` line") }
  valuations = @valuations else fail mistake("there's no `valuation` line")
  raises = @raises else fail mistake("there's no `raise` line")
  pool = @pool else 0

  // The team has at least one share. Testing all that `Company` requires saves a second count.
  today = total_held(@holders) + pool
  if not (1 <= today <= max_todays_shares) {
    fail mistake("today's shares add up to more than {max_todays_shares.with_commas()}")
  }

  if pool * 100 > today * max_pool_percent {
    fail mistake("the pool is more than {max_pool_percent}% of today's shares")
  }

  company = Company {
    holders: @holders,
    pool,
    agreements: @agreements,
    pool_target: @pool_target else 0,
    control_above: @control_above else terms.half,
    later: @later,
  }

  Terms { company, grid: Grid { valuations, raises } }
}

fn agreement(take name: Name, words: [Str]) -> Agreement {
  amount = dollars(words.first() else fail mistake("expected the amount that was invested"))
  var discount: BasisPoints? = none, ceiling: Ceiling? = none
  for clause in words[1..].chunks(2) {
    match clause {
      ["discount", value] => set_once(edit discount, percent(value), "discount")
      ["ceiling", value] => set_once(edit ceiling, ceiling_of(value, :post_money), "ceiling")
      ["pre-money-ceiling", value] =>
        set_once(edit ceiling, ceiling_of(value, :pre_money), "ceiling")
      else =>
        fail expected("`discount 20%`, `ceiling $5M` or `pre-money-ceiling $5M`", clause.join(" "))
    }
  }

  Agreement { name, amount, discount: discount else 0, ceiling }
}

fn ceiling_of(text: Str, basis: Basis) -> Ceiling { Ceiling { valuation: dollars(text), basis } }

fn later_round(take name: Name, words: [Str]) -> LaterRound {
  forms = "`$10M at $80M` or `$10M at $80M pool-target 12% control 45%`"
  [amount, "at", worth, ..] = words else fail expected(forms, words.join(" "))
  offer = Offer { raise: dollars(amount), valuation: dollars(worth) }
  var pool_target: BasisPoints? = none, control_above: BasisPoints? = none
  for clause in words[3..].chunks(2) {
    // Either clause is refused if it's doubled. The messages only differ because the line once had
    // two fixed forms, and a second `pool-target` fit neither. The owner wants both kept.
    match clause {
      ["pool-target", _] if pool_target is not none => fail expected(forms, words.join(" "))
      ["pool-target", value] => pool_target = percent(value)
      ["control", value] => set_once(edit control_above, percent(value), "control")
      else => fail expected(forms, words.join(" "))
    }
  }

  LaterRound { name, offer, pool_target: pool_target else 0, control_above }
}

fn range(words: [Str]) -> Range {
  (low, high, step) = match words {
    [only] => (dollars(only), dollars(only), 1)
    [from, "to", to, "step", size] => (dollars(from), dollars(to), dollars(size))
    else => fail expected("one amount, or a range such as `$4M to $9M step $500k`", words.join(" "))
  }

  if low > high { fail mistake("a range has to go from low to high") }
  Range { low, high, step }
}

fn shares(text: Str, at_least: Int) -> Int {
  if amounts.read_count(text) is some(count) and at_least <= count <= max_todays_shares {
    return count
  }

  fail expected("whole shares from {at_least} to {max_todays_shares.with_commas()}", text)
}

fn dollars(text: Str) -> Dollars {
  amounts.read_dollars(text) else fail expected("{amounts.dollars_hint}, such as $2.5M", text)
}

fn percent(text: Str) -> BasisPoints {
  amounts.read_percent(text)
    else fail expected("a percentage from 0% to 99.99%, to two places", text)
}

fn set_once<T>(edit setting: T?, take value: T, keyword: Str) {
  if setting is not none { fail mistake("`{keyword}` is given twice") }
  setting = value
}

fn mistake(take message: Text) -> Mistake { Mistake { message } }

fn expected(wanted: Str, found: Str) -> Mistake {
  mistake("expected {wanted}, but found `{found}`")
}

fn reserved(name: Str, line: OwnLine) -> Mistake {
  hint = if line is :pool {
    ". Ungranted shares go on the `pool` line, as in `pool: 500k`"
  } else {
    ""
  }

  mistake("the name `{name}` is kept for a line of the report{hint}")
}
